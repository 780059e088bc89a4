// Helpers that the tests share.
import ./design { Design }
import ./pairing { Pairing }
import ./recordings { Recordings }

// Reads a recording in which a comma ends a line, and labels are in single quotes.
pub fn record(design: Design, text: Str) -> Recordings {
  var recordings = Recordings()
  recordings.add_file(design, "r", text.replace(", ", "\n").replace("'", "\""))
  recordings
}

// A menu above a row of tiles that all look alike. Each of the last three opens a page of its own.
pub const shelf = """
  screen main
    menu "Menu" down=a
    a "Tile" up=menu right=b
    b "Tile" up=menu left=a right=c ok=page_b
    c "Tile" up=menu left=b right=d ok=page_c
    d "Tile" up=menu left=c ok=page_d
  screen b
    page_b "B" back=b
  screen c
    page_c "C" back=c
  screen d
    page_d "D" back=d
  """

// Lists each place's element, in the order that the places were first seen. `?` is an extra stop.
pub fn names(design: Design, pairing: Pairing) -> Text {
  pairing.elements.items
    .map(paired => if paired is some(id) { design.elements[id].name } else { "?" })
    .join(" ")
}

// Three tiles that share a dialog, from which a second one opens.
pub const cinema = """
  screen main
    a right=b ok=play
    b left=a right=c ok=play
    c left=b ok=play
  dialog details
    play "Play" right=buy back=opener
    buy "Buy" left=play ok=confirm back=opener
  dialog payment
    confirm "Confirm" ok=play back=opener
  """

// The design in examples/films.map.
pub const films = """
  screen home
    featured "Featured"  right=search down=new1
    search "Search"      left=featured down=new1
    new1  up=featured down=top1 right=new2            ok=play
    new2  up=featured down=top2 left=new1 right=new3  ok=play
    new3  up=featured down=top3 left=new2             ok=play
    top1  up=new1 right=top2                          ok=play
    top2  up=new2 left=top1 right=top3                ok=play
    top3  up=new3 left=top2                           ok=play
  dialog details
    play "Play"      right=cancel back=opener
    cancel "Cancel"  left=play ok=opener back=opener
  """

// The design in examples/rows.map.
pub const rows = """
  screen home
    featured "Featured"  right=search down=new
    search "Search"      left=featured down=films
    new1  up=featured down=top right=new2            ok=buttons
    new2  up=featured down=top left=new1 right=new3  ok=buttons
    new3  up=featured down=top left=new2             ok=buttons
  group new new1 new2 new3
    top1  up=new right=top2  ok=buttons
    top2  up=new left=top1   ok=buttons
  group top top1 top2
  group films new1 new2 new3 top1 top2
  dialog details
    play "Play"  right=like down=cast ok=pause back=opener
    like "Like"  left=play down=cast back=opener
    cast "Cast"  up=buttons back=opener
  group buttons play like
  screen player
    pause "Pause"  back=films
  """

// Two rows that remember, from which there are a screen and two dialogs to visit.
pub const outings = """
  screen home
    featured "Featured"  down=new ok=volume
    new1  up=featured down=top right=new2 ok=buttons
    new2  up=featured down=top left=new1 ok=buttons
  group new new1 new2
    top1  up=new right=top2 ok=buttons
    top2  up=new left=top1 ok=buttons
  group top top1 top2

  screen settings
    volume "Volume"  back=featured

  dialog details
    play "Play"  right=like ok=pause back=opener
    like "Like"  left=play back=opener
  group buttons play like

  dialog player
    pause "Pause"  back=opener
  """
