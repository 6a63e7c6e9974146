// The picture on each level's mosaic, with a letter for each small stone. It's there to be looked
// at, and no rule depends on it.
import ../rules/levels { Level }

pub const stones_across = 24

pub table Stone | letter: Char | color: Literal {
  cream         | '.'          | "#efe4cb"
  sky           | ':'          | "#c3d8d6"
  sea           | '~'          | "#83adb4"
  deep          | '='          | "#4c7688"
  night         | 'n'          | "#5d6285"
  ochre         | 'o'          | "#e2b765"
  brick         | 'r'          | "#bd6f52"
  rose          | 'p'          | "#e6bfa8"
  sand          | 's'          | "#d9c29a"
  brown         | 'b'          | "#8f6d52"
  sage          | 'g'          | "#a3b183"
  pine          | 'v'          | "#667f5e"
  white         | 'w'          | "#fbf8ef"
  slate         | '#'          | "#45424a"
}

pub fn stone_at(level: Level, column: Int, row: Int) -> Stone {
  // Each row but the last ends with a newline.
  letter = Char(picture_of(level)[row * (stones_across + 1) + column])
  Stone.all.first_where(stone => stone.letter == letter) else panic("no stone has that letter")
}

table picture_of(level: Level) -> Str {
  :sailboat   => sailboat
  :teapot     => teapot
  :snail      => snail
  :lighthouse => lighthouse
  :cat        => cat
  :whale      => whale
  :mountain   => mountain
  :rooster    => rooster
}

const sailboat = """
  ::::::::::::::::::::::::
  ::::::::::brrr::::oooo::
  :::ww:::::b::::::oooooo:
  ::wwww::::bw:::::oooooo:
  wwwwwww:::bw:::::oooooo:
  ::www:::::bww::::oooooo:
  :::::::::rbwww::::oooo::
  ::::::::rrbwww::::::::::
  ::::::::rrbwwww:::::::::
  :::::::rrrbwwwww::::::::
  ::::::rrrrbooooo::::::::
  ::::::rrrrboooooo:::::::
  :::::rrrrrbwwwwwww::::::
  ::::rrrrrrbwwwwwww::::::
  ::::rrrrrrbwwwwwwww:::::
  ..........b.............
  ...bbbbbbbbbbbbbbbbbb...
  ~~~~################~~~~
  ~ww~~##############~~~~~
  ~~~~~~############~~~ww~
  ~~~~~==~~~~~~==~~~~~~==~
  ~~~~====~~~~====~~~~====
  ========================
  ========================
  """

const teapot = """
  pppppppppppppppppppppppp
  pppwpppppppppppppppppppp
  pppwpppppppppppppppppppp
  ppwppwpppppppppppppppppp
  pwpppwpppppppppppppppppp
  pwppwppppppooopppppppppp
  ppwppppppppooopppppppppp
  pppppppppp~~~~~ppppppppp
  p===ppppp~~~~~~~pppppppp
  pp===ppp=============ppp
  pp====p===~~~~~===pp==pp
  pp====p===========ppp==p
  ppp===wwwwwwwwwwwwwpp==p
  ppp===wwrwwrwwrwwrwpp==p
  pppp==wwrwwrwwrwwrwpp==p
  pppp==wwwwwwwwwwwwwp==pp
  ppppp================ppp
  pppppp============pppppp
  pppppppp=========ppppppp
  sssssssss=======ssssssss
  ssssssssssssssssssssssss
  bbbbbbbbbbbbbbbbbbbbbbbb
  bbbbbbbbbbbbbbbbbbbbbbbb
  bbbbbbbbbbbbbbbbbbbbbbbb
  """

const snail = """
  ........................
  .rrr....................
  rrrrr...................
  rrorr...................
  rrrrr...................
  .rrr......rr............
  ..v....rrpppprr..#....#.
  ..v...rprrrrrrrr.b....b.
  ..v.vrprrrrrrrrrr.b..b..
  ..vv.rprrppppprrr.b..b..
  v.v..prrpprrrpprr.ooo...
  .vv.rprrprrprrprrrooo...
  ..v.rprrpprprrprrroo#o..
  ..v..rprrppprrprrooooo..
  ..v..rprrrrrrpprrooooo..
  ..v..rrpprrrpprrrooooo..
  ..v...rrppppprrroooooo..
  ..v...orrrrrrrroooooo...
  ..v.oooooorrooooooooo...
  ..voooooooooooooooooo...
  gggggggggggggggggggggggg
  ggggvvvgggggggvvvggggggg
  ggvvvvvvvgggvvvvvvvgggvv
  vvvvvvvvvvvvvvvvvvvvvvvv
  """

const lighthouse = """
  nnnnnnnnnnnnnwnnnnnnnnnn
  nnnnnnnrnnnnnnnnnnnnoooo
  nnwnnnrrrnnnnnnnoooooooo
  nnnnnrrrrrnnooooooooooo.
  nnnnnnooooo.............
  nnnnnnoooo..............
  nnnn#######oooooo.......
  nnnnnwwwwwnnnnnooooooooo
  nnnnnwwwwwnnnnnnnnoooooo
  nwnnnrrrrrnnnnnnnnnnnooo
  nnnnnrrrrrnnnnnnnnnnnnnn
  nnnnrrrrrrrnnnnnnnnnnnnn
  nnnnwwwwwwwnnnwnnnnnnnnn
  nnnnwww#wwwnnnnnnnnnnwnn
  nnnnwwwwwwwnnnnnnnnnnnnn
  nnnnrrrrrrrnnnnnnnnnnnnn
  nnnnrrrrrrrnnnnnnnnnnnnn
  ====rrrrrrr=============
  ###########=====ww======
  ############=========ww=
  bbbbbbb######=====~~====
  bbbbbbbb######~==~~~~~==
  bbbbbbbbb######~~~~~~~~~
  bbbbbbbbbb######~~~~~~~~
  """

const cat = """
  oooooooooooooooooooooooo
  oooooooooooooooooooooooo
  ooo#ooooooo#oooooo...ooo
  ooo##ooooo##ooooo.....oo
  ooo#p#####p#ooooo.....oo
  ooo#########ooooo.....oo
  ooo#########oooooo...ooo
  ooo##g###g##oooooooooooo
  ooo##g###g##oooooooooooo
  ooo####p####oooooooooooo
  oooo#######ooooooow##ooo
  oooooo########oooow###oo
  ooooorrrrrr####ooooo##oo
  ooooowwww#######oooo##oo
  ooooowwww########ooo##oo
  ooooowww#########ooo##oo
  ooooo#ww#########ooo##oo
  ooooo##w#########ooo##oo
  ooooo############ooo##oo
  ooooo###########ooo###oo
  ooooo#################oo
  rrrrww##ww##########rrrr
  rrrrrrrrrrrrrrrrrrrrrrrr
  rrrrrrrrrrrrrrrrrrrrrrrr
  """

const whale = """
  ........................
  ........................
  .......~................
  .......~................
  ....~~.~.~~.............
  ...~..~.~..~...........=
  .......~........==...===
  ..~....~....~...=======.
  .......~.........======.
  .......~..........====..
  .....========.....===...
  ...============...===...
  ..==============..===...
  .====================~~~
  ~===w#===============~~~
  ~===================~~~~
  ~========nnnn======~~~~~
  ~~wwwwwwwwnnnw====~~~~~~
  ~~~wwwwwwwwnnw===~~~~~~~
  ~~~~~wwwwwwwnw==~~~~~~~~
  ~~~~~~~~~~~~~~~~~~~~~~~~
  ~~:::~~~~~:::~~~~~:::~~~
  ~:::::~~~:::::~~~:::::~~
  ::::::::::::::::::::::::
  """

const mountain = """
  pppppppppppppppppppppppp
  pppppppppppppppppppppppp
  ppppppppwppppppppppppppp
  pppppppwwwppppppprrrrppp
  pppppppwwwpppppprrrrrrpp
  ppppppwwwwwppppprrrrrrpp
  pppppwwwwwwwpppprrrrrrpp
  pppppnwwnwwnpppprrrrrrpp
  ppppnnwnnwnnwpppprrrrppp
  ...nnnnnnnnnnn..........
  ..nnnnnnnnnnnnn...~~....
  ..nnnnnnnnnnnnn..~~~~...
  .nnnnnnnnnnnnnnn.~~~~...
  nnvnnnnnnnnnnnnnn~~~~~..
  nnvvnnnnnnnnnnnnn~~~~~~.
  nnvvnnnnnnnnnnnnnn~~~~~~
  nvvvnnnnnnnnnnnnnnn~~~~~
  gvvvvnnvvnnnnnnnnnnn~~~~
  gvvvv::vv:::::::::::::::
  vvvvvgvvvv::::~~~:::::::
  vvvvvvvvvv::::::::::::::
  ggbbggvvvvg::::::::~~~~:
  gggggggbbgggg:::::::::::
  ggggggggggggggg:::::::::
  """

const rooster = """
  ::::::::::::::::::::::::
  :::::r:r:r::::::::::::::
  :::::rrrrr::::::::v:::::
  :::::rrrr:::::::vvvvv:::
  :::::oooo::::::vvvvvvv::
  :::wwo#oo:::::vvvvvvvvv:
  ::::wooooo::::vvv====vv:
  ::::rroooo::::vv======v:
  ::::rrooooo::vv========v
  :::::oooooobb:v===###==:
  ::::::oooooobbbb=#####=:
  ::::::ooooobbbbbb######:
  ::::::ooobrrrrrrbb#####:
  oooo::obbrrrrrrrrb#:::::
  oooooobbbrrrrrrrrb#:::::
  oooooobbbbrrrrrrbb::::::
  ooooooobbbbbbbbbb:::::::
  ooooooo:bbbbbbbb::::::::
  ooooooo::::bb:::::::::::
  ooooooo:::#::#::::::::::
  oooooo::::#::#::::::::::
  ggggggggg##g##gggggggggg
  gggggggggggggggggggggggg
  gggggggggggggggggggggggg
  """
