// A simulated television, which knows the truth that the program has to work out. It calls none of
// the program's code.
import random { Rng }

pub table Button {
  up
  down
  left
  right
  ok
  back
}

pub type Wire = stays | to(Size) | opener | group(Size)

pub data Widget {
  name: Text,
  text: Text,
  is_text_designed: Bool,
  screen: Size,
  wires: Map<Button, Wire> = Map(),
}

// One that's rebuilt is renumbered at each visit.
pub data Page { is_dialog: Bool, is_rebuilt: Bool }

pub table Numbering {
  unique       // No number is ever given to two widgets.
  by_position  // Each page numbers its own widgets from 0.
  as_seen      // So does each build of a page, in the order that they're highlighted.
  pooled       // Each build of a page takes its numbers at random from a pool that all share.
}

// A group that remembers until one page is shown, and not for as long as it's designed to.
pub data Lapse { group: Size, forgets_on: Size }

pub data App {
  pages: List<Page> = [],
  widgets: List<Widget> = [],
  groups: List<List<Size>> = [],
  numbering: Numbering = :unique,
  lapse: Lapse? = none,
}

// Makes an app with a menu, a grid of tiles under each of its entries, and two dialogs.
pub fn generate(edit rng: Rng, has_unique_texts: Bool) -> App {
  var app = App {}
  menu = app.add_row(app.add_page(edit rng, false), "menu", rng.between(1, 3), true)
  details = app.add_row(app.add_page(edit rng, true), "details", 3, true)
  payment = app.add_row(app.add_page(edit rng, true), "payment", 2, true)
  for widget in details + payment { app.widgets[widget].wires[:back] = :opener }
  app.widgets[details[1]].wires[:ok] = :to(payment[0])
  app.widgets[details[2]].wires[:ok] = :opener
  app.widgets[payment[1]].wires[:ok] = :opener

  for entry in menu {
    page = app.add_page(edit rng, false)
    width = rng.between(2, 6)
    var above = List.filled(width, entry)
    for row in 0..rng.between(1, 3) {
      tiles = app.add_row(page, "tile{entry}_{row}", width, rng.chance(0.5))
      for column, tile in reverse tiles {
        if not has_unique_texts and app.widgets[tile].is_text_designed {
          app.widgets[tile].text = "Tile"
        }

        app.widgets[above[column]].wires[:down] = :to(tile)
        app.widgets[tile].wires[:up] = :to(above[column])
        app.widgets[tile].wires[:ok] = :to(details[0])
        app.widgets[tile].wires[:back] = :to(entry)
      }

      above = tiles
    }
  }

  if has_unique_texts {
    for edit widget in app.widgets { widget.is_text_designed = true }
  }

  app
}

fn App.add_page(edit self, edit rng: Rng, is_dialog: Bool) -> Size {
  @pages.push(Page { is_dialog, is_rebuilt: rng.chance(0.3) })
  @pages.size - 1
}

fn App.add_row(
  edit self,
  screen: Size,
  prefix: Str,
  width: Int,
  is_text_designed: Bool,
) -> List<Size> {
  first = @widgets.size
  for column in 0..width {
    name = "{prefix}_{column}"
    var widget = Widget { name, text: name.upper_ascii(), is_text_designed, screen }
    if column > 0 { widget.wires[:left] = :to(first + column - 1) }
    if column < width - 1 { widget.wires[:right] = :to(first + column + 1) }
    @widgets.push(widget)
  }

  List.filled_by(width, column => first + column)
}

// Makes each row remember, so that a key that entered it goes to its group. Each page of tiles is
// a group too, which `ok` on its menu entry leads to, and paying goes back to the details' row.
pub fn App.add_groups(edit self) {
  all = List.filled_by(@widgets.size, at => Size(at))
  rows = all.group_by(at => "{@widgets[at].name.cut_last('_').0}").values()
  row_of = all.map(at => rows.find_where(row => row.has(at)) else panic("it's in a row"))
  @groups = rows
  for at, edit widget in @widgets {
    for button in Button.all {
      if widget.wires.get(button) is some(:to(to)) and row_of[to] != row_of[at] {
        widget.wires[button] = :group(row_of[to])
      }
    }
  }

  @widgets[rows[2][0]].wires[:ok] = :group(1)
  for entry in rows[0] {
    @widgets[entry].wires[:ok] = :group(@groups.size)
    @groups.push(all.filter(at => @widgets[at].screen == 3 + entry))
  }
}

pub fn App.wire(self, widget: Size, button: Button) -> Wire {
  @widgets[widget].wires.get(button) else :stays
}

// Gives a tile whose text isn't designed, if there is one, a text that is.
pub fn App.borrow_text(edit self, edit rng: Rng) {
  texts = @widgets.filter(widget => widget.is_text_designed).map(widget => widget.text)
  tiles = List.filled_by(@widgets.size, at => at).filter(at => not @widgets[at].is_text_designed)
  tile = rng.choice(tiles) else return
  @widgets[tile].text = texts[rng.below(texts.size)]
}

// Gives each tile whose text isn't designed one of just a few, so that films are in several rows.
pub fn App.repeat_films(edit self, edit rng: Rng) {
  for edit widget in @widgets {
    if not widget.is_text_designed { widget.text = "Film {rng.below(4)}" }
  }
}

// Makes one key on one widget stick, skip a widget, jump anywhere or stop on a new widget.
pub fn App.add_bug(edit self, edit rng: Rng, designed: App, may_add_widget: Bool) {
  from = rng.below(designed.widgets.size)
  button = Button.all[rng.below(Button.all.size)]
  :to(next) = designed.wire(from, button) else {
    if rng.chance(0.7) { return @add_bug(edit rng, designed, may_add_widget) }
    @widgets[from].wires[button] = :to(rng.below(designed.widgets.size))
    return
  }

  @widgets[from].wires[button] = match rng.below(if may_add_widget { 4 } else { 3 }) {
    0 => :stays
    1 => if designed.wire(next, button) is :to(after) { :to(after) } else { :stays }
    2 => :to(rng.below(designed.widgets.size))
    else => :to(@add_extra(from, button, next))
  }
}

// Makes one group forget when some other page is shown. If it's in a dialog, it remembers till
// then.
pub fn App.add_lapse(edit self, edit rng: Rng) {
  group = rng.below(@groups.size)
  own = @widgets[@groups[group][0]].screen
  @lapse = Lapse { group, forgets_on: (own + rng.between(1, @pages.size - 1)) % @pages.size }
}

// Makes one key on home open a popup that has a page to itself, which the same key leaves.
pub fn App.add_popup(edit self, edit rng: Rng) {
  button = Button.all[rng.below(Button.all.size)]
  @pages.push(Page { is_dialog: true, is_rebuilt: true })
  var popup = Widget {
    name: "extra",
    text: "Offer",
    is_text_designed: false,
    screen: @pages.size - 1,
  }

  popup.wires[button] = if @wire(0, button) is :to(next) { :to(next) } else { :opener }
  popup.wires[:back] = :opener
  @widgets[0].wires[button] = :to(@widgets.size)
  @widgets.push(popup)
}

// Makes every key that should close a dialog lead to one widget, whichever opened it.
pub fn App.forget_openers(edit self, landing: Size) {
  for edit widget in @widgets {
    for button in Button.all {
      if widget.wires.get(button) == :opener { widget.wires[button] = :to(landing) }
    }
  }
}

fn App.add_extra(edit self, from: Size, button: Button, next: Size) -> Size {
  var extra = Widget {
    name: "extra",
    text: "Advert {@widgets.size}",
    is_text_designed: false,
    screen: @widgets[from].screen,
  }

  extra.wires[button] = :to(next)
  for way_back in [Button.up, :down, :left, :right] {
    if way_back != button and @wire(next, way_back) == :to(from) {
      @widgets[next].wires[way_back] = :to(@widgets.size)
      extra.wires[way_back] = :to(from)
    }
  }

  @widgets.push(extra)
  @widgets.size - 1
}

pub fn App.design_text(self) -> Text {
  var text = ""
  for index, widget in @widgets {
    if index == 0 or widget.screen != @widgets[index - 1].screen {
      text.add(if @pages[widget.screen].is_dialog { "dialog d\n" } else { "screen s\n" })
    }

    text.add("  {widget.name}")
    if widget.is_text_designed { text.add(" \"{widget.text}\"") }
    for button, wire in widget.wires {
      match wire {
        :stays => {}
        :to(to) => text.add(" {button.name}={@widgets[to].name}")
        :opener => text.add(" {button.name}=opener")
        :group(group) => text.add(" {button.name}=group{group}")
      }
    }

    text.add("\n")
  }

  for group, members in @groups {
    text.add("group group{group} {members.map(member => @widgets[member].name).join(" ")}\n")
  }

  text
}

// Where the highlight is, which widget opened each dialog that's open, and which member each group
// should remember.
pub data Highlight {
  widget: Size = 0,
  dialogs: List<(Size, Size)> = [],
  remembered: Map<Size, Size> = Map(),
  held: Size? = none,  // What the group that has a lapse really remembers.
}

pub fn Highlight.member(self, app: App, group: Size) -> Size {
  @remembered.get(group) else app.groups[group][0]
}

pub fn Highlight.press(edit self, app: App, button: Button) {
  from = @widget
  @widget = match app.wire(from, button) {
    :stays => from
    :to(to) => to
    :opener => @dialogs[@dialogs.size - 1].1
    :group(group) if app.lapse?.group == group => @held else app.groups[group][0]
    :group(group) => @member(app, group)
  }

  screen = app.widgets[@widget].screen
  if app.lapse is some(lapse) {
    if app.groups[lapse.group].has(@widget) { @held = @widget }
    if screen == lapse.forgets_on { @held = none }
  }

  if not app.pages[screen].is_dialog {
    @dialogs.clear()
  } else if @dialogs.find_where(((open, _)) => open == screen) is some(at) {
    @dialogs.truncate(at + 1)
  } else {
    @dialogs.push((screen, from))
  }

  for group, members in app.groups {
    page = app.widgets[members[0]].screen
    if members.has(@widget) {
      @remembered[group] = @widget
    } else if app.pages[page].is_dialog and not @dialogs.any(((open, _)) => open == page) {
      _ = @remembered.swap_remove(group)
    }
  }
}

// What really happened at one line of a recording.
pub data Step { button: Button?, highlight: Highlight }

pub data Tape { text: Text = "", steps: List<Step> = [] }

// Records a session of random presses, in which each sighting has its label by `label_chance`.
pub fn Tape.record(edit self, edit rng: Rng, app: App, presses: Int, label_chance: F64) {
  var highlight = Highlight {}, numbers = List.filled(app.pages.size, Map<Size, Int>())
  var unused_number = rng.below(20)
  for step in 0..=presses {
    var button: Button? = none
    if step > 0 {
      pressed = choose_button(edit rng, app, highlight.widget)
      left = app.widgets[highlight.widget].screen
      highlight.press(app, pressed)
      entered = app.widgets[highlight.widget].screen
      if entered != left and app.pages[entered].is_rebuilt { numbers[entered].clear() }
      button = pressed
    }

    widget = app.widgets[highlight.widget]
    edit on_page = numbers[widget.screen]
    if not on_page.has(highlight.widget) {
      number = match app.numbering {
        :unique => unused_number
        :by_position => app.widgets[..highlight.widget].count(each => each.screen == widget.screen)
        :as_seen => on_page.size
        :pooled => draw_number(edit rng, app.widgets.size, on_page.values())
      }

      on_page[highlight.widget] = number
      unused_number += 1
    }

    label = if rng.chance(label_chance) { " \"{widget.text}\"" } else { "" }
    @text.add("{button?.name else "start"} {on_page[highlight.widget]}{label}\n")
    @steps.push(Step { button, highlight })
  }
}

fn draw_number(edit rng: Rng, pool_size: Int, taken: [Int]) -> Int {
  loop {
    number = rng.below(pool_size)
    if not taken.has(number) { return number }
  }
}

// Testers mostly press arrows, and mostly ones that do something.
fn choose_button(edit rng: Rng, app: App, widget: Size) -> Button {
  loop {
    button = Button.all[rng.below(Button.all.size)]
    if (button is not :ok | :back and app.wire(widget, button) != :stays) or rng.chance(0.3) {
      return button
    }
  }
}
