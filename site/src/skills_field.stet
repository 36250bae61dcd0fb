// A field for a list of skills, which shows each as a chip. README.md says why it isn't a
// MultiSelect.
import text_search
import unicode
import widgets/combobox { Listbox }
import widgets/list_keys
import ../../share/skill_names { skill_named }
import ../../share/syllabus { Skill }
import ./name_lists { as_typed, ended_names, is_in_quotes, is_separator, names_in }

// What's in the field. `typed` has the names in its text. If `corrected` is one of the chosen
// names, they stand in its place.
data Entry { chosen: List<Text>, text: Text = "", typed: List<Text> = [], corrected: Text? = none }

fn Entry.chips(self) -> List<Text> { @chosen.filter(name => name != @corrected) }

// Gives all of the field's names, with these in place of its text.
fn Entry.names_with(self, names: [Text]) -> List<Text> {
  at = @chosen.find_where(name => name == @corrected) else return once_each(@chosen + names)
  once_each(@chosen[..at] + names + @chosen[at + 1..])
}

fn Entry.names(self) -> List<Text> { @names_with(@typed) }

fn once_each(names: [Text]) -> List<Text> { Set.of(names).into_list() }

// `names` and `on.change` include a name that's still being typed, so the form always has all that
// the field shows. `known` has the skills to suggest, and `children` is a hint.
//
// With `only_known`, the text is one name, which stays as text unless it's one of those skills.
pub view SkillsField(
  id: HtmlName,
  label: Str,
  names: [Text],
  known: [Skill] = [],
  only_known: Bool = false,
  no_options: Str,
  already_chosen: Str = "You've listed that one",
  on.change: List<Text>,
  children: view(),
  ...input,
) {
  var last_entry = Entry { chosen: [] }
  var news = ""  // for a screen reader

  // The form can change the names too, as when it brings back a half-written lesson.
  live entry = if @last_entry.names() == names { @last_entry } else { Entry { chosen: names } }
  live text = @entry.text
  live chips = @entry.chips()
  live typed = @entry.typed
  live options = options_for(@entry, known, only_known)
  live advice = if @typed.is_empty() {
    ""
  } else if without(@typed, @chips).is_empty() {
    already_chosen
  } else {
    no_options
  }

  // Enter takes the active option, so none starts out active unless it's what she typed.
  live list = combobox.choices(
    @options,
    mode: if @options.first() == @typed { :auto_highlight } else { :suggest },
    on.pick: enter(value),
  )

  fn change(next: Entry) {
    (added, removed) = (without(next.chosen, @entry.chosen), without(@entry.chosen, next.chosen))
    if not removed.is_empty() { @news = "Removed {removed.join(", ")}" }
    if not added.is_empty() { @news = "Added {added.join(", ")}" }
    @last_entry = next
    if next.names() != names { on.change(next.names()) }
  }

  fn enter(entered: [Text]) {
    if only_known and not entered.all(name => known.any(skill => skill == name)) { return }
    change(Entry { chosen: @entry.names_with(entered) })
    @list.close()
  }

  fn write(text: Str) {
    (ended, rest) = ended_names(text)
    if only_known {
      change(Entry { ..@entry, text, typed: one_name(text, known) })
    } else if rest == text {
      change(Entry { ..@entry, text, typed: names_in(text) })
    } else {
      change(Entry { chosen: @entry.names_with(ended), text: rest, typed: names_in(rest) })
    }

    @list.start_over()
  }

  // An input would turn the line breaks into spaces.
  fn paste(event: TextEvent) {
    (from, to) = event.selection else (@text.size, @text.size)
    if only_known or not event.text.chars.any(is_separator) or is_in_quotes(@text[..from]) {
      return
    }

    event.prevent_default()
    change(Entry { chosen: @entry.names_with(names_in(@text[..from] + event.text + @text[to..])) })
    @list.start_over()
  }

  action leave() {
    restart if running

    @list.close()

    // A new chip can move the button that's being pressed.
    if not Window.find(":active", "id").is_empty() { await Window.wait_for(["mouseup"]) }

    // The input keeps the focus while she's in another window, and she may not have finished.
    if Window.find("#{id}", "id") is [(_, false)] { enter(@typed) }
  }

  fn correct(name: Str) {
    change(Entry { chosen: @entry.names(), text: as_typed(name), typed: [name], corrected: name })
    @list.close()
    Window.focus(id)
  }

  fn remove(name: Str) {
    change(Entry { ..@entry, chosen: without(@entry.chosen, [name]) })
    Window.focus(id)
  }

  fn back_over(name: Str) {
    if only_known { remove(name) } else { correct(name) }
  }

  // The input comes after the last chip.
  fn move_from(position: Size, event: KeyEvent) {
    move = list_keys.move_for(event.key, :row) else return
    to = list_keys.item_after(move, position, @chips.size + 1, :stop, _ => true) else return
    event.prevent_default()
    Window.focus_match(".multi-select:has(#{id}) :is(.chip-remove, input)", to)
  }

  // Enter only sends the form once there's nothing in the input and the list has closed.
  fn press(event: KeyEvent) {
    was_open = @list.is_open
    if @list.press(event) { return }
    is_idle = @text.is_empty() and @entry.corrected is none
    match event.key {
      "Enter" if was_open or not is_idle => {
        @list.open()  // If the text has to stay, the list says why.
        enter(@typed)
      }
      "Escape" if @entry.corrected is not none => change(Entry { chosen: @entry.chosen })
      "Backspace" if is_idle and not event.repeat => back_over(@chips.last() else return)
      "ArrowLeft" if @text.is_empty() => move_from(@chips.size, event)
      else => return
    }

    event.prevent_default()
  }

  <div class="skills-field">
    <label for={id}>{label}</label>
    <div class="multi-select" on.click={if event.target_is_self { Window.focus(id) }}>
      for position, name in @chips key name {
        <span
          class="chip"
          on.keydown={
            match event.key {
              "Backspace" => back_over(name)
              "Delete" => remove(name)
              else => return move_from(position, event)
            }

            event.prevent_default()
          }
        >
          if only_known {
            <span>{name}</span>
          } else {
            <button type="button" tabindex="-1" on.click={correct(name)}>{name}</button>
          }
          <button
            type="button"
            class="chip-remove"
            tabindex="-1"
            aria-label="Remove: {name}"
            on.click={remove(name)}
          >
            "×"
          </button>
        </span>
      }
      <input
        id={id}
        role="combobox"
        autocomplete="off"
        aria-autocomplete="list"
        aria-expanded={@list.is_showing}
        aria-controls={@list.id}
        aria-activedescendant={@list.active_id}
        value={@text}
        on.input={write(value)}
        on.paste={paste(event)}
        on.keydown={press(event)}
        on.click={@list.open()}
        on.blur={leave()}
        ...
      />
      <Listbox list={@list} no_options={@advice}>
        view row(option) { {option.join(", ")} }
      </Listbox>
    </div>
    <small class="muted">children()</small>
    <span class="sr-only" role="status">{@news}</span>
  </div>
}

// Each option is the names that it adds. What she typed comes first, so "Tea" doesn't add Steaming.
fn options_for(entry: Entry, known: [Skill], only_known: Bool) -> List<List<Text>> {
  (chips, typed) = (entry.chips(), entry.typed)
  if typed is [name] and chips.has(name) { return [] }
  written = typed.join(", ")
  search = written.strip_prefix(`"`) else written  // She may be about to close the quotes.
  similar = known.filter(skill => text_search.contains(skill, search) and not chips.has(skill))
  options: List<List<Text>> = similar.map(skill => [Text(skill)])
  if typed.is_empty() or options.is_empty() or (only_known and not options.has(typed)) {
    return options
  }

  [copy typed] + options.filter(option => option != typed)
}

// Takes the text whole, and spells it as the known skill that differs least in capitals and spaces.
fn one_name(text: Str, known: [Skill]) -> List<Text> {
  name = unicode.trim(text)
  if name.is_empty() { return [] }
  [skill_named(name, known).map(skill => Text(skill)) else Text(name)]
}

fn without(names: [Text], unwanted: [Text]) -> List<Text> {
  names.filter(name => not unwanted.has(name))
}
