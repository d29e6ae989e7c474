// The whole catalog and the whole register, which are kept in the browser.
import browser
import icons { Icon }
import storage
import uploads
import widgets/dialog
import ../bench { Side }
import ../examples
import ../lists/listing { Listing, Refusal }

live saved = storage.records<Listing>("lists")

pub live catalog = list_on(:left)
pub live register = list_on(:right)

fn list_on(side: Side) -> Listing? { @saved.all.get(side.noun) }

action try_example() {
  skip if running

  if not @saved.all.is_empty() {
    detail = "The example takes the place of the lists that you've brought in. Your records stay."
    if not await dialog.confirm("Replace your lists?", detail: detail, accept: "Replace them") {
      return
    }
  }

  for side in Side.all { @saved.set(side.noun, examples.list_on(side)) }
}

// Excel saves in UTF-8 only if it's asked to.
fn text_of(file: File) -> Text fails Refusal {
  bytes = await Files.read_bytes(file) else fail Refusal { why: "The file couldn't be opened." }
  if bytes.utf8() is some(text) { return text }
  encoding = if bytes.le16(0) == 0xfeff { "utf-16le" } else { "windows-1252" }
  TextDecoder(encoding).decode(Uint8Array(bytes))
}

pub view Lists(children: view()) {
  <section id="lists" class="lists sheet" aria-label="Whole lists">
    <header>
      <hgroup>
        <h2>"Whole lists"</h2>
        <p class="muted">
          "Bring in both lists to see which entries belong together. Each needs the headings Name and SMILES."
        </p>
      </hgroup>
      <button disabled={@saved.is_loading} on.click={try_example()}>"Try example lists"</button>
    </header>
    <div class="sheets">
      for side in Side.all { <ListCard side={side}/> }
    </div>
    children()
  </section>
}

view ListCard(side: Side) {
  live list = list_on(side)
  var is_pasting = false
  var complaint: Text? = none

  task forget_complaint {
    restart on @list

    @complaint = none
  }

  fn put(next: Listing) {
    @saved.set(side.noun, next)
    @complaint = none
    @is_pasting = false
  }

  action open(file: File) {
    restart if running

    put(listing.read(await text_of(file))) catch refusal {
      @complaint = "{Files.name(file)} wasn't brought in. {refusal.why}"
    }
  }

  <uploads.DropZone class="list-card" on.files={if value.first() is some(file) { open(file) }}>
    <h3>{side.title}</h3>
    <p class="size muted" role="status">
      if @list is some(list) {
        {list.items.size.with_noun("entry", "entries")}
      } else if not @saved.is_loading {
        "No list yet"
      }
    </p>
    <div class="buttons">
      <button class="small" aria-label="Paste the {side.noun}" on.click={@is_pasting = true}>
        <Icon name={icons.clipboard_paste}/>"Paste"
      </button>
      <uploads.FileButton
        class="small"
        aria-label="Choose a file for the {side.noun}"
        accept=".csv,.tsv,.txt,text/csv"
        multiple={false}
        on.files={if value.first() is some(file) { open(file) }}
      >
        <Icon name={icons.upload}/>"Choose a file"
      </uploads.FileButton>
      <button
        class="ghost small"
        aria-label="Remove the {side.noun}"
        disabled={@list is none}
        on.click={@saved.remove(side.noun)}
      >
        <Icon name={icons.trash_2}/>"Remove"
      </button>
    </div>
    if @complaint is some(why) { <p class="alert danger" role="alert">{why}</p> }
  </uploads.DropZone>
  if @is_pasting {
    <PasteDialog side={side} on.read={put(value)} on.close={@is_pasting = false}/>
  }
}

view PasteDialog(side: Side, on.read: Listing, on.close) {
  var text = ""
  var complaint: Text? = none

  fn submit() {
    on.read(listing.read(@text)) catch refusal { @complaint = refusal.why }
  }

  <dialog.Dialog aria-label="Bring in the {side.noun}" on.close={on.close()}>
    <form on.submit={submit()}>
      <h2>"Paste the whole {side.noun}"</h2>
      <label>
        "Rows from a spreadsheet, or CSV"
        <textarea
          autofocus
          wrap="off"
          autocapitalize="off"
          spellcheck="false"
          placeholder="Name,SMILES\nSudan I,Oc1ccc2ccccc2c1N=Nc1ccccc1"
          aria-invalid={@complaint is not none}
          value={edit @text}
          on.input={@complaint = none}
        ></textarea>
        <small>"Include the row of headings. This replaces any {side.noun} that's here."</small>
      </label>
      if @complaint is some(why) { <p class="alert danger" role="alert">{why}</p> }
      <footer>
        <button type="button" on.click={on.close()}>"Cancel"</button>
        <button class="primary">"Bring it in"</button>
      </footer>
    </form>
  </dialog.Dialog>
}
