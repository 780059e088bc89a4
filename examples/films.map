# A menu above two rows of films. Each film opens the same dialog.
keys up down left right ok back

screen home
  featured "Featured"  right=search down=new1
  search "Search"      left=featured down=new1

  # A film's tile shows its title, so it has no label here.
  new1  up=featured down=top1 right=new2            ok=play
  new2  up=featured down=top2 left=new1 right=new3  ok=play
  new3  up=featured down=top3 left=new2             ok=play
  top1  up=new1 right=top2                          ok=play
  top2  up=new2 left=top1 right=top3                ok=play
  top3  up=new3 left=top2                           ok=play

dialog details
  play "Play"      right=cancel back=opener
  cancel "Cancel"  left=play ok=opener back=opener
