// A post, roughly as its readers will see it.
import avatar { Avatar }
import ../../share/picture { Picture }
import ./gallery { Gallery }

pub view Preview(
  client: Str,
  caption: Str,
  body: Str,
  pictures: List<Picture>,
  download_name: Str? = none,
  children: view(),
) {
  <article class="card stack preview">
    <div class="row">
      <Avatar name={client}/>
      <div class="account"><strong>{client}</strong><small class="muted">{caption}</small></div>
      children()
    </div>
    <Gallery pictures={pictures} download_name={download_name}/>
    <p class="typed">{body}</p>
  </article>
}
