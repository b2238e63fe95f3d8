// The screen's first line: the search, the settings, and a flag if the shot is unsaved.
import unicode
import extra/term_ui as ui
import ./app { App }
import ./shortcuts { is_enter_pressed }
import ./styles { muted, warning }

const gap = 3
const unsaved_flag = "unsaved"

// A search of up to this many columns is seen whole, if the settings can make room for it.
const whole_search_columns = 20

// What's shown, and how wide that leaves the search.
data Layout { settings: List<Text>, has_flag: Bool, search_room: Int }

pub fn show(edit app: App) {
  claim identical(app.editor, old app.editor)

  ui.row(padding: (1, 0), () => ui.with_size(height: :fixed(1), (columns, _) => {
    layout = Layout.new(columns, typed_columns(app), describe_settings(app), app.is_unsaved())
    ui.row(gap: gap, () => {
      if app.screen.is_typing {
        search_input(edit app)
      } else {
        search_label(app.browser.search_text, layout.search_room)
      }

      for setting in layout.settings { ui.label(setting) }
      if layout.has_flag { ui.label(unsaved_flag, style: warning) }
    })
  }))
}

// Returns the width of what she has typed, or none if there's no search.
fn typed_columns(app: App) -> Int? {
  text = app.browser.search_text
  if app.screen.is_typing or not text.is_empty() { unicode.display_width(text) } else { none }
}

fn describe_settings(app: App) -> List<Text> {
  selection = app.shot().selection
  [
    if app.browser.side is some(side) { "{side.name} side" } else { "both sides" },
    "LOD {app.shot().lod}",
    "{selection.count(:included)} included, {selection.count(:excluded)} excluded",
  ]
}

fn Layout.new(columns: Int, typed: Int?, take settings: List<Text>, is_unsaved: Bool) -> Layout {
  // The settings give way to a search, or else to the flag.
  shown = if typed is not none {
    first_that_fit(settings, columns - search_width(whole_search_columns))
  } else if is_unsaved {
    first_that_fit(settings, columns - item_width(unsaved_flag) - 1)  // The search keeps a column.
  } else {
    settings
  }

  // The flag gives way only to what she has typed so far.
  room = columns - shown.sum(setting => item_width(setting))
  room_beside_flag = room - item_width(unsaved_flag)
  is_crowded = typed is some(width) and search_width(width) > room_beside_flag
  has_flag = is_unsaved and not is_crowded
  Layout { settings: shown, has_flag, search_room: if has_flag { room_beside_flag } else { room } }
}

// Drops items from the right until the rest fit.
fn first_that_fit(take items: List<Text>, columns: Int) -> List<Text> {
  while not items.is_empty() and items.sum(item => item_width(item)) > columns { _ = items.pop() }
  items
}

fn item_width(item: Str) -> Int { gap + item.size }

// A search has "/ " before it, and the cursor after it.
fn search_width(typed: Int) -> Int { typed + 3 }

fn search_label(text: Str, columns: Int) {
  if text.is_empty() { return ui.label("/ to search", style: muted, width: :fill) }

  // A hint that's cut short would end in an ellipsis, as if there were more of the search.
  with_hint = "/ {text}  (Esc clears)"
  label = if unicode.display_width(with_hint) <= columns { with_hint } else { "/ {text}" }
  ui.label(label, width: :fill)
}

// The input exists only while she types, so that Tab never lands where i and x would be letters.
fn search_input(edit app: App) {
  var typed = copy app.browser.search_text, is_done = false
  ui.row(width: :fill, gap: 1, () => {
    ui.label("/")
    is_done = ui.text_input("search", edit typed, placeholder: "name, synonym or branch")
  })

  is_canceled = ui.is_pressed(:escape)
  if is_canceled { typed.clear() }
  if typed != app.browser.search_text { app.browser.search_for(typed) }
  if is_done or is_enter_pressed() or ui.is_pressed(:down) { ui.focus("structures") }

  // The focus only arrives after the input is first drawn, so wait for it to come and go.
  has_focus = ui.has_focus("search")
  has_lost_focus = ui.has_changed("search focus", "{has_focus}") and not has_focus
  if is_canceled or has_lost_focus { app.screen.is_typing = false }
}
