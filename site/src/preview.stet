// A post, roughly as its readers will see it.
import avatar { Avatar }

pub view Preview(client: Str, caption: Str, body: Str, children: view()) {
  <article class="card stack preview">
    <div class="row">
      <Avatar name={client}/>
      <div class="account"><strong>{client}</strong><small class="muted">{caption}</small></div>
      children()
    </div>
    <p class="typed">{body}</p>
  </article>
}
