// The field where she names a routine's things. MultiSelect won't do here, since its Enter picks
// the first suggestion, and it ends a name at a comma before she has finished typing it.
import editing { Draft }
import text_search
import unicode
import widgets/combobox { Combobox }

// `known` has the names of all her things. A form calls `enter` before it's sent, since a phone may
// leave the focus in the field.
pub view NeedsField(known: [Text], edit names: Draft<List<Text>>, edit typed: Text) {
  var news = ""
  live listed = @names.map(name => Text(name.text()))
  live offered = known.filter(name => {
    not has_name(@listed, name)
      and [@typed, last_piece(@typed)].any(words => text_search.contains(name, words.trim()))
  })

  fn add(more: [Text]) {
    @typed = ""
    if more.is_empty() { return }
    add_names(edit @names, more)
    @news = "Added: {more.join(", ")}"
  }

  // A suggestion stands for all that she typed if it has all of that, or else for the last piece.
  fn pick(name: Text) {
    if text_search.contains(name, @typed.trim()) { return add([name]) }
    before = @typed.strip_suffix(last_piece(@typed)) else ""
    add(names_in(before[..before.size - 1], known) + [name])
  }

  fn remove(name: Text) {
    @names.retain(it => it.text() != name)
    @news = "Removed: {name}"
    Window.focus("things")
  }

  fn correct(name: Text) {
    add(names_in(@typed, known))
    remove(name)
    @typed = name
  }

  <div class="field">
    <label for="things">"What it needs"</label>
    // This only hears the keys that the list of suggestions doesn't use.
    <div
      class="multi-select"
      on.keydown.enter={
        if event.in_text_field and not @typed.is_blank() {
          event.prevent_default()
          add(names_in(@typed, known))
        }
      }
    >
      for name in @listed {
        <span class="chip">
          if known.has(name) {
            <span>{name}</span>
          } else {
            <button type="button" class="plain" on.click={correct(name)}>{name}</button>
          }
          <button
            type="button"
            class="chip-remove"
            aria-label="Remove: {name}"
            on.click={remove(name)}
          >
            "×"
          </button>
        </span>
      }
      <Combobox
        id="things"
        form-part={edit @names}
        text={@typed}
        options={@offered}
        no_options=""
        on.input={@typed = value}
        on.pick={pick(value)}
        on.blur={add(names_in(@typed, known))}
        on.keydown.backspace={
          if @typed.is_empty() and not event.repeat and @listed.last() is some(name) {
            event.prevent_default()
            if known.has(name) { remove(name) } else { correct(name) }
          }
        }
        on.paste={
          // A field of one line would run these together.
          if event.text.has('\n') {
            event.prevent_default()
            (from, to) = event.selection else (@typed.size, @typed.size)
            add(names_in("{@typed[..from]}{event.text}{@typed[to..]}", known))
          }
        }
      >
        view row(name) { {name} }
      </Combobox>
      <span class="sr-only" role="status">{@news}</span>
    </div>
    <small class="muted">
      "Pick from your things, or type a new one and press Enter. You can set its size and place under Things."
    </small>
  </div>
}

// Lists what's still in the field.
pub fn enter(edit names: Draft<List<Text>>, edit typed: Text, known: [Text]) {
  add_names(edit names, names_in(typed, known))
  typed = ""
}

fn add_names(edit names: Draft<List<Text>>, more: [Text]) {
  for name in more {
    if not has_name(names.map(it => Text(it.text())), name) { names.push(Draft.of(name)) }
  }
}

fn has_name(names: [Text], name: Str) -> Bool { spelled_as_in(names, name) is not none }

fn spelled_as_in(names: [Text], name: Str) -> Text? {
  key = unicode.name_key(name)
  names.first_where(it => unicode.name_key(it) == key)
}

// A line is only split if it isn't the whole name of one of her things.
fn names_in(typed: Str, known: [Text]) -> List<Text> {
  typed.lines()
    .flat_map(line => if has_name(known, line) { [Text(line)] } else { pieces(line) })
    .map(name => spelled_as_in(known, name) else Text(unicode.trim(name)))
    .filter(name => not name.is_empty())
}

// A comma, a semicolon or a tab ends each piece, unless it's in double quotes.
fn pieces(line: Str) -> List<Text> {
  var found = List<Text>(), piece = "", is_quoted = false
  for char in line.chars {
    if char == '"' { is_quoted = not is_quoted }
    if char is ',' | ';' | '\t' and not is_quoted {
      found.push(replace(edit piece, ""))
    } else {
      piece.push_char(char)
    }
  }

  found + [piece]
}

fn last_piece(line: Str) -> Text { pieces(line).last() else panic("there's always one") }

expect names_in(" cup ;\"a, b\",, \t9\" pan\r\nSOAP, baby\n", ["Cup", "Soap, baby"])
  == ["Cup", "\"a, b\"", "9\" pan", "Soap, baby"]
