// A version's pictures, each one whole and in order.
import icons { Icon }
import ../../share/picture { Picture }

// If there's a `download_name`, each picture has a link to save it under that name and its number.
// Small ones sit side by side, and aren't loaded until they're scrolled to.
pub view Gallery(pictures: List<Picture>, download_name: Str? = none, is_small: Bool = false) {
  if pictures.is_empty() { return }

  <div class="gallery" class.thumbnails={is_small}>
    for i, picture in pictures key i {
      <figure>
        <Image
          key={picture.id}
          id={picture.id}
          number={i + 1}
          description={picture.description}
          is_lazy={is_small}
        />
        <figcaption>
          <span class="typed">{picture.description}</span>
          if download_name is some(name) {
            // A browser only adds the right extension to a name that has no dot.
            <a
              class="button small"
              href="/pictures/{picture.id}"
              download="{name.replace(".", "_")} {i + 1}"
              aria-label="Download picture {i + 1}"
            >
              <Icon name={icons.download}/>"Download"
            </a>
          }
        </figcaption>
      </figure>
    }
  </div>
}

// Give this its id as a key, so that one picture's failure isn't taken for the next one's.
pub view Image(id: Text, number: Int, description: Str = "", is_lazy: Bool = false) {
  var has_failed = false

  <a class="frame" href="/pictures/{id}" target="_blank" rel="external" title="Open at full size">
    if @has_failed {
      <span class="missing" role="alert">"Picture {number} didn't load."</span>
    } else {
      <img
        loading={if is_lazy { "lazy" }}
        src="/pictures/{id}"
        alt={if description.is_blank() { "Picture {number}" } else { description }}
        on.error={@has_failed = true}
      />
    }
  </a>
}
