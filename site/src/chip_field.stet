// What the fields in skill_fields.stet share: chips for the names so far, an input for the next,
// and a list of options. Each field says for itself how text is read, and which names it takes.
import widgets/combobox { Listbox }
import widgets/list_keys

// ## What's in a field

// `pending` has the names that the input's `text` is read as.
pub data Entry {
  chips: List<Text>,
  text: Text = "",
  pending: List<Text> = [],
  correction: Correction? = none,
}

// A chip that has gone back into the input. Whatever is typed there takes its position.
data Correction { original: Text, position: Int }

// All that the field shows, which is what its form gets.
fn Entry.names(self) -> List<Text> { @entering(@pending).chips }

// Empties the input, and makes chips of these names in its place.
pub fn Entry.entering(self, names: [Text]) -> Entry {
  at = @correction?.position else @chips.size
  Entry { chips: Set.of(@chips[..at] + names + @chips[at..]).into_list() }
}

// Puts a chip back into the input as `text`, and enters what was there.
pub fn Entry.correcting(self, name: Str, text: Str) -> Entry {
  names = @names()
  position = names.find_where(other => other == name) else panic("each chip is among the names")
  correction = Correction { original: name, position }
  Entry { chips: without(names, [name]), text, pending: [name], correction }
}

// Empties the input, and puts back the chip that was being corrected.
fn Entry.undone(self) -> Entry {
  if @correction is some(correction) { return @entering([copy correction.original]) }
  Entry { chips: @chips }
}

fn Entry.removing(self, name: Str) -> Entry {
  correction = @correction.map(it => {
    Correction { ..it, position: without(@chips[..it.position], [name]).size }
  })

  Entry { ..self, chips: without(@chips, [name]), correction }
}

fn without(names: [Text], unwanted: [Text]) -> List<Text> {
  names.filter(name => not unwanted.has(name))
}

// ## Its state

// `names` and `on.change` include a name that's still being typed, so the form always has all that
// the field shows. Each option is the names that it adds.
pub helper chip_state(
  id: HtmlName,
  names: [Text],
  options_for: fn(Entry) -> List<List<Text>>,
  on.change: List<Text>,
  on.pick: List<Text>,
) {
  var last_entry = Entry { chips: [] }
  pub var news = ""  // for a screen reader

  // The form can change the names too, as when it brings back a half-written lesson.
  pub live entry = if @last_entry.names() == names { @last_entry } else { Entry { chips: names } }
  live options = options_for(@entry)

  // Enter takes the active option, so none starts out active unless it's what she typed.
  pub live list = combobox.choices(
    @options,
    mode: if @options.first() == @entry.pending { :auto_highlight } else { :suggest },
    on.pick: on.pick(value),
  )

  pub fn change(next: Entry) {
    (before, after) = (@entry.undone().chips, next.undone().chips)
    (added, removed) = (without(after, before), without(before, after))
    if not removed.is_empty() { @news = "Removed {removed.join(", ")}" }
    if not added.is_empty() { @news = "Added {added.join(", ")}" }
    @last_entry = next
    if next.names() != names { on.change(next.names()) }
  }

  pub fn enter(entered: [Text]) {
    change(@entry.entering(entered))
    @list.close()
  }

  pub fn remove(name: Str) {
    change(@entry.removing(name))
    Window.focus(id)
  }
}

// ## Its markup and keys

// `on.write` hears the input's new text, and `on.enter` its names, once she presses Enter or
// leaves. `on.back_over` hears Backspace on a chip, or just after one. `children` is a hint.
pub view ChipField(
  id: HtmlName,
  label: Str,
  field: chip_state,
  no_options: Str,
  already_chosen: Str,
  on.write: Text,
  on.enter: List<Text>,
  on.back_over: Text,
  chip: view(Text),
  children: view(),
  ...input,
) {
  live entry = field.entry
  live advice = if @entry.pending.is_empty() {
    ""
  } else if without(@entry.pending, @entry.chips).is_empty() {
    already_chosen
  } else {
    no_options
  }

  action leave() {
    restart if running

    field.list.close()

    // A new chip can move the button that's being pressed.
    if not Window.find(":active", "id").is_empty() { await Window.wait_for(["mouseup"]) }

    // The input keeps the focus while she's in another window, and she may not have finished.
    if Window.find("#{id}", "id") is [(_, false)] { on.enter(@entry.pending) }
  }

  // The input comes after the last chip.
  fn move_from(position: Size, event: KeyEvent) {
    move = list_keys.move_for(event.key, :row) else return
    to = list_keys.item_after(move, position, @entry.chips.size + 1, :stop, _ => true) else return
    event.prevent_default()
    Window.focus_match(".multi-select:has(#{id}) :is(.chip-remove, input)", to)
  }

  fn press_on_chip(position: Size, name: Text, event: KeyEvent) {
    match event.key {
      "Backspace" => on.back_over(name)
      "Delete" => field.remove(name)
      else => return move_from(position, event)
    }

    event.prevent_default()
  }

  // Enter only sends the form once there's nothing in the input and the list has closed.
  fn press_in_input(event: KeyEvent) {
    was_open = field.list.is_open
    if field.list.press(event) { return }
    is_idle = @entry.text.is_empty() and @entry.correction is none
    match event.key {
      "Enter" if was_open or not is_idle => {
        field.list.open()  // If the text has to stay, the list says why.
        on.enter(@entry.pending)
      }
      "Escape" if @entry.correction is not none => field.change(@entry.undone())
      "Backspace" if is_idle and not event.repeat => on.back_over(@entry.chips.last() else return)
      "ArrowLeft" if @entry.text.is_empty() => move_from(@entry.chips.size, event)
      else => return
    }

    event.prevent_default()
  }

  <div class="skills-field">
    <label for={id}>{label}</label>
    <div class="multi-select" on.click={if event.target_is_self { Window.focus(id) }}>
      for position, name in @entry.chips key name {
        <span class="chip" on.keydown={press_on_chip(position, name, event)}>
          chip(name)
          <button
            type="button"
            class="chip-remove"
            tabindex="-1"
            aria-label="Remove: {name}"
            on.click={field.remove(name)}
          >
            "×"
          </button>
        </span>
      }
      <input
        id={id}
        role="combobox"
        autocomplete="off"
        aria-autocomplete="list"
        aria-expanded={field.list.is_showing}
        aria-controls={field.list.id}
        aria-activedescendant={field.list.active_id}
        value={@entry.text}
        on.input={on.write(value)}
        on.keydown={press_in_input(event)}
        on.click={field.list.open()}
        on.blur={leave()}
        ...
      />
      <Listbox list={field.list} no_options={@advice}>
        view row(option) { {option.join(", ")} }
      </Listbox>
    </div>
    <small class="muted">children()</small>
    <span class="sr-only" role="status">{field.news}</span>
  </div>
}
