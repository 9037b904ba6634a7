// Takes the filled-in table, and holds it. It's only ever in these vars, so a reload drops it.
import browser
import icons { Icon }
import uploads

// `text` is none for a file that couldn't be read.
pub data Loaded { name: Text, text: Text? }

pub var loaded: Loaded? = none
var pasted = ""

pub fn forget() {
  read_file.stop()
  @loaded = none
  @pasted = ""
}

action read_file(file: File) {
  restart if running

  text = await Files.read_text(file)
  @loaded = Loaded { name: Files.name(file), text }
}

fn load_pasted() {
  text = @pasted
  forget()
  @loaded = Loaded { name: "the pasted table", text }
  Window.focus("your-data")
}

fn remove() {
  forget()
  Window.focus("your-data")
}

pub view Loader() {
  <div class="loader stack">
    <textarea
      aria-label="Paste your table"
      placeholder="Paste your table here, with its header"
      autocomplete="off"
      spellcheck="false"
      wrap="off"
      data-never-store=""
      value={edit @pasted}
    ></textarea>
    <div class="row">
      <button disabled={@pasted.is_blank()} on.click={load_pasted()}>"Load what’s pasted"</button>
      <uploads.FileButton
        accept=".csv,.tsv,.txt"
        multiple={false}
        on.files={for file in value { read_file(file) }}
      >
        <Icon name={icons.upload}/>"Choose a file"
      </uploads.FileButton>
      if @loaded is not none {
        <button class="ghost end" on.click={remove()}>
          <Icon name={icons.trash}/>"Remove the data"
        </button>
      }
    </div>
    <p class="hint">
      "Your data are never saved, or put in a link. They go when you reload, or open another study."
    </p>
  </div>
}
