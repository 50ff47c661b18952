// The editor's pictures. A file takes its place in the list as soon as it's chosen, with a stand-in
// for its id. That's no PictureId, so no form can be saved until the file arrives or is removed.
import calls
import editing { Draft }
import icons { Icon }
import uploads
import extra/sortable { Sortable }
import ../../share/picture { Picture, PictureId, Pictures, max_bytes, max_pictures }
import ../../src/pictures
import ./gallery { Image }

const accepted = "image/jpeg,image/png"

// Numbers the stand-ins. Each is also the name of its upload's group.
var uploads_begun = 0

// A post may have the same picture twice, so `copies_before` tells those rows apart.
data Row { index: Size, id: Text, copies_before: Int }

pub view PicturePicker(edit chosen: Draft<Pictures>) {
  // After a reload or Back, Stet refills the form unless a row or one of its views' vars had
  // changed. A replacement changes no row, so without this the new text would come back with the
  // old picture.
  var replacements = 0

  live ids = @chosen.map(picture => Text(picture.id.text()))
  live rows = List.filled_by(@ids.size, index => Row {
    index,
    id: @ids[index],
    copies_before: @ids[..index].count(id => id == @ids[index]),
  })

  // Adds a picture at the end, or puts it in the place of the one at `replacing`.
  action attach(file: File, replacing: Size?) {
    overlap if running

    is_full = replacing is none and @ids.count(id => not was_refused(id)) >= max_pictures
    replaced: PictureId? = if replacing is some(at) { @chosen[at].id.value() } else { none }
    if replacing is none { _ = @chosen.add() } else { @replacements += 1 }
    @uploads_begun += 1
    stand_in = "upload {@uploads_begun}"
    editing.enter(edit @chosen[replacing else @chosen.size - 1].id, stand_in)

    uploaded = await uploads.send(file, () => await upload(file, is_full), group: stand_in)

    // A refused file keeps its place, with the reason, until the writer removes it.
    await until not was_refused(stand_in)
    index = @ids.find(stand_in) else return
    if (uploaded else replaced) is some(id) {
      @chosen[index].id.set(id)
    } else {
      _ = @chosen.remove(index)
    }
  }

  fn add_files(files: [File]) {
    for file in files { attach(file, none) }
  }

  <fieldset class="pictures" form-part={edit @chosen}>
    <legend>"Pictures"</legend>
    <uploads.DropZone on.files={add_files(value)}>
      <Sortable
        items={@rows}
        id={row => (row.id, row.copies_before)}
        name={row => "picture {row.index + 1}"}
        label="Pictures"
        by_handle_only={true}
        on.move={@chosen.insert(value.to.index, @chosen.remove(value.from.index))}
      >
        view row(row) {
          if row.index < @chosen.size {
            // allow(old-index): it only writes as a key is pressed, and never after a wait.
            <PictureFields
              picture={edit @chosen[row.index]}
              number={row.index + 1}
              on.replace={attach(value, row.index)}
              on.remove={_ = @chosen.remove(row.index)}
            />
          }
        }
      </Sortable>
      <div class="row">
        <uploads.FileButton accept={accepted} on.files={add_files(value)}>
          <Icon name={icons.image_plus}/>"Add pictures"
        </uploads.FileButton>
        <small class="muted">"Up to ten JPEGs or PNGs, of up to 5 MB each"</small>
      </div>
    </uploads.DropZone>
  </fieldset>
}

fn upload(file: File, is_full: Bool) -> PictureId {
  if is_full {
    fail calls.invalid("A post can have up to {max_pictures} pictures.")
  }

  await Server.pictures.upload(file)
}

fn was_refused(stand_in: Str) -> Bool {
  uploads.queue.any(entry => entry.group == stand_in and entry.stage is :failed(_, false))
}

view PictureFields(edit picture: Draft<Picture>, number: Int, on.replace: File, on.remove) {
  <div class="picture">
    if @picture.id.value() is some(id) {
      <Image key={id} id={id} number={number}/>
      <div class="stack">
        <div>
          <input
            aria-label="Description of picture {number}"
            placeholder="Describe it, for people who can't see it"
            autocomplete="off"
            value={edit @picture.description}
          />
        </div>
        <div class="row">
          <uploads.FileButton
            class="ghost small"
            aria-label="Replace picture {number}"
            accept={accepted}
            multiple={false}
            on.files={if value.first() is some(file) { on.replace(file) }}
          >
            "Replace"
          </uploads.FileButton>
          <button
            type="button"
            class="ghost small"
            aria-label="Remove picture {number}"
            on.click={on.remove()}
          >
            "Remove"
          </button>
        </div>
      </div>
    } else {
      <div class="pending">
        <div tabindex="-1" form-part={edit @picture.id}>
          <uploads.UploadList group={@picture.id.text()}/>
        </div>
      </div>
    }
  </div>
}
