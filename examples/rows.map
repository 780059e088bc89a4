# Two rows of films that remember their tiles.
screen home
  featured "Featured"  right=search down=new
  search "Search"      left=featured down=films

  new1  up=featured down=top right=new2            ok=buttons
  new2  up=featured down=top left=new1 right=new3  ok=buttons
  new3  up=featured down=top left=new2             ok=buttons
group new new1 new2 new3

  top1  up=new right=top2  ok=buttons
  top2  up=new left=top1   ok=buttons
group top top1 top2
group films new1 new2 new3 top1 top2

dialog details
  play "Play"  right=like down=cast ok=pause back=opener
  like "Like"  left=play down=cast back=opener
  cast "Cast"  up=buttons back=opener
group buttons play like

screen player
  pause "Pause"  back=films
