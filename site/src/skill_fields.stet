// The two fields that take several skills. README.md says why neither is a MultiSelect.
import text_search
import unicode
import ../../share/skill_names { skill_named }
import ../../share/syllabus { Skill }
import ./chip_field { ChipField, Entry, chip_state }
import ./name_lists { as_typed, ended_names, is_in_quotes, is_separator, names_in }

const already_listed = "You've listed that one"

// ## A free list

// Takes any names, and suggests those in `known`. Its text is a list, and a chip can be corrected.
pub view SkillListField(
  id: HtmlName,
  label: Str,
  names: [Text],
  known: [Skill] = [],
  no_options: Str,
  already_chosen: Str = already_listed,
  on.change: List<Text>,
  children: view(),
  ...ChipField,
) {
  live field = chip_state(
    id,
    names,
    entry => list_options(entry, known),
    on.change: on.change(value),
    on.pick: @field.enter(value),
  )

  fn write(text: Str) {
    (ended, rest) = ended_names(text)
    entry = if rest == text { copy @field.entry } else { @field.entry.entering(ended) }
    @field.change(Entry { ..entry, text: rest, pending: names_in(rest) })
    @field.list.start_over()
  }

  // An input would turn the line breaks into spaces.
  fn paste(event: TextEvent) {
    text = copy @field.entry.text
    (from, to) = event.selection else (text.size, text.size)
    if not event.text.chars.any(is_separator) or is_in_quotes(text[..from]) { return }
    event.prevent_default()
    @field.change(@field.entry.entering(names_in(text[..from] + event.text + text[to..])))
    @field.list.start_over()
  }

  fn correct(name: Str) {
    @field.change(@field.entry.correcting(name, as_typed(name)))
    @field.list.close()
    Window.focus(id)
  }

  <ChipField
    id={id}
    label={label}
    field={@field}
    no_options={no_options}
    already_chosen={already_chosen}
    on.write={write(value)}
    on.paste={paste(event)}
    on.enter={@field.enter(value)}
    on.back_over={correct(value)}
    ...
  >
    view chip(name) {
      <button type="button" tabindex="-1" on.click={correct(name)}>{name}</button>
    }
    children()
  </ChipField>
}

// What she typed comes before any suggestions, so "Tea" doesn't add Steaming.
fn list_options(entry: Entry, known: [Skill]) -> List<List<Text>> {
  options = suggestions(entry, known)
  if entry.pending.is_empty() or options.is_empty() { options } else { typed_first(entry, options) }
}

// ## A choice among known skills

// Takes only skills in `known`. Its text is one whole name, and stays as text unless it's one of
// those. The form gets that too, so that it's refused and not lost.
pub view SkillChoiceField(
  id: HtmlName,
  label: Str,
  names: [Text],
  known: [Skill],
  no_options: Str,
  on.change: List<Text>,
  children: view(),
  ...ChipField,
) {
  live field = chip_state(
    id,
    names,
    entry => choice_options(entry, known),
    on.change: on.change(value),
    on.pick: enter(value),
  )

  fn write(text: Str) {
    @field.change(Entry { ..@field.entry, text, pending: whole_name(text, known) })
    @field.list.start_over()
  }

  fn enter(entered: [Text]) {
    if entered.all(name => known.any(skill => skill == name)) { @field.enter(entered) }
  }

  <ChipField
    id={id}
    label={label}
    field={@field}
    no_options={no_options}
    already_chosen={already_listed}
    on.write={write(value)}
    on.enter={enter(value)}
    on.back_over={@field.remove(value)}
    ...
  >
    view chip(name) { <span>{name}</span> }
    children()
  </ChipField>
}

// Gives the text as one name, spelled as the skill that it is, or no name if it's blank.
fn whole_name(text: Str, known: [Skill]) -> List<Text> {
  name = unicode.trim(text)
  if name.is_empty() { return [] }
  [skill_named(name, known).map(skill => Text(skill)) else Text(name)]
}

// What she typed is only an option if it's a whole skill, and it then comes first.
fn choice_options(entry: Entry, known: [Skill]) -> List<List<Text>> {
  options = suggestions(entry, known)
  if options.has(entry.pending) { typed_first(entry, options) } else { options }
}

// ## The options of both

// The skills that contain what she typed, and aren't chips. There are none for a name that is one.
fn suggestions(entry: Entry, known: [Skill]) -> List<List<Text>> {
  Entry { chips, pending, .. } = entry
  if pending is [name] and chips.has(name) { return [] }
  written = pending.join(", ")
  search = written.strip_prefix(`"`) else written  // She may be about to close the quotes.
  similar = known.filter(skill => text_search.contains(skill, search) and not chips.has(skill))
  similar.map(skill => [Text(skill)])
}

fn typed_first(entry: Entry, options: [List<Text>]) -> List<List<Text>> {
  [copy entry.pending] + options.filter(option => option != entry.pending)
}
