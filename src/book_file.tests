import bytes { Bytes }
import codec
import ./act { Act, Scene }
import ./book { Entry, Kept }
import ./helpers {
  as_filed, book_in, file_of, hoop, kept, names_in, platform, random_rig, rig_of_those_that_fit,
  trampoline,
}
import ./leap { Stance }
import ./motion { Body }
import ./rigging { Prop }
import ./ring { Point }
import ./troupe { Activity }

fn sample_book() -> WorkingBook {
  var book = WorkingBook.new()
  book.keep_as_best(kept([platform(23, 3), platform(57, 3)]).act, 147)
  book.keep_as_last_time(kept([hoop(30, 12, 6)]))
  book.keep(Entry { name: "quick fix", kept: kept([trampoline(60, 9, :leftward)], 12) })
  book
}

test "any moment of any act reads back, and so goes on as it would have" (seed: u64, ticks: u8) {
  rig = random_rig(seed)
  var scene = Scene.opening(), book = sample_book()
  for _ in 0..ticks { scene = scene.next(rig) }
  for _ in 0..100 {
    book.keep_as_last_time(Kept { act: Act.new(rig, scene), rating: none })
    expect decode(file_of(book)) == as_filed(book)
    for _ in 0..3 { scene = scene.next(rig) }
  }
}

// The built program wrote this before it could step back.
const earlier_book = """
  8338144380138f82c168d9e282bbde70eb81641aa302503b69f4c0f81882df277559183903c0f81882df277559181903
  c122bd0082df277559181a08824c9b78e864c13b78c00655c2aa0683ad425999ea9b828badf8b219ae0118f92501c021
  bec2aa0683ad425999ea9b828badf8b219340318d32604c0f124c2aa0683ad425999ea9b828badf8b2193002187f0e23
  c0f12400199001a102df3038af476f6c64206f6e6582c168d9e282bbde70eb81641aa302503b69f4c0f81882df277559
  183903c0f81882df277559181903c122bd0082df277559181a08824c9b78e864c13b78c00655c2aa0683ad425999ea9b
  828badf8b219c00118e40805c021bec172e8831b30cc477aec0082df27755918390301c25d88828badf8b21999011880
  831b30cc477aec0082df27755918190300182219900182c168d9e282bbde70eb81641aa402503b69f4c0f81882df2775
  59183903c0f81882df277559181903c122bd0082df277559181a08c1bad9c0447c82df277559181a0c824c9b78e864c1
  3b78c00655c2aa0683ad425999ea9b828badf8b219c00118e40805c021bec172e8831b30cc477aec0082df2775591839
  0301c25d88828badf8b21999011880831b30cc477aec0082df277559181903001822e00cdf6c16
  """

test "a book that an earlier version wrote still opens" {
  book = book_in(codec.from_hex(earlier_book.lines().join("")) else panic("it's hex"))
  expect names_in(book) == ["Best", "Last time", "old one"]
  props: List<Prop> = [platform(57, 3), platform(25, 3), hoop(26, 8)]
  expect book.base.best_rating() == 400 and book.base.named[0].kept.act.rig.props == props
  expect book.base.last_time is some(last) and last.act.rig.props == props + [trampoline(26, 12)]
}

test "a file that's cut short, added to or changed in any bit is damaged" {
  good = file_of(sample_book())
  expect decode(good + [0]) is none
  for at in 0..good.size {
    expect decode(good[..at]) is none
    for bit in 0..8 {
      var changed = copy good
      changed[at] ^= u8(1 << bit)
      expect decode(changed) is none
    }
  }
}

test "the fullest book is well within the size that's read" {
  hoops = rig_of_those_that_fit(List.filled_by(80 * 19, at => hoop(at % 80, at / 80, 47)))
  fullest = Kept { act: Act.new(hoops, Scene.opening()), rating: Int.max_value() }
  var book = WorkingBook.new()
  book.keep_as_best(fullest.act, Int.max_value())
  book.keep_as_last_time(fullest)
  for number in 0..30 {
    book.keep(Entry { name: number.zero_pad(20), kept: fullest })
  }

  expect file_of(book).size < max_file_size / 50 and decode(file_of(book)) == as_filed(book)
}

// These are written as the book's own types are, but have none of their rules.
data ForgedRig { props: List<Prop> }
data ForgedAct { rig: ForgedRig, scene: Scene }
data ForgedKept { act: ForgedAct, rating: Int? }
data ForgedEntry { name: Text, kept: ForgedKept }
data ForgedBook is Bytes { best: ForgedKept? = none, named: List<ForgedEntry> = [] }

fn forged(props: [Prop] = [], pip: Activity = :riding(:right), rating: Int? = 1) -> ForgedKept {
  var scene = Scene.opening()
  scene.activities[0] = pip
  ForgedKept { act: ForgedAct { rig: ForgedRig { props }, scene }, rating }
}

fn is_accepted(book: ForgedBook) -> Bool { decode(with_checksum(bytes.encode(book))) is not none }

test "props that the rules forbid are refused, even with a good checksum" {
  expect is_accepted(ForgedBook { best: forged([platform(60, 5), platform(69, 5)]) })
  second = each(platform(68, 5), platform(60, 5), hoop(14, 5), trampoline(40, 4), platform(30, 18))
  expect not is_accepted(ForgedBook { best: forged([platform(60, 5), second]) })
}

test "a tumbler who stands on nothing, or is loose below the net, is refused" {
  shelf = platform(60, 5)
  (on_shelf, on_ladder) = (Stance { perch: shelf.cell }, Stance { perch: ring.ladder_top })
  (pip, is_allowed) = each(
    (Activity.waiting(on_shelf), true),
    (Activity.waiting(Stance { perch: platform(61, 5).cell }), false),
    (Activity.heading(Point { x: 900, y: 192 }, on_shelf), true),
    (Activity.heading(Point { x: 800, y: 192 }, on_shelf), false),
    (Activity.heading(Point { x: 900, y: 0 }, on_shelf), false),
    (Activity.heading(Point { x: 900, y: 0 }, on_ladder), true),
    (Activity.heading(Point { x: 232, y: 200 }, on_ladder), true),
    (Activity.heading(Point { x: 900, y: 200 }, on_ladder), false),
    (Activity.heading(Point { x: 232, y: 500 }, on_ladder), false),
    (Activity.falling(Body { at: Point { x: 900, y: 32 }, vx: 0, vy: 0 }), true),
    (Activity.falling(Body { at: Point { x: 900, y: 31 }, vx: 0, vy: 0 }), false),
    (Activity.flying(Body { at: Point { x: 900, y: 0 }, vx: 0, vy: 9 }, :leapt), false),
  )

  expect is_accepted(ForgedBook { best: forged([shelf], pip) }) == is_allowed
}

test "names and ratings that the program would never keep are refused" {
  thirty = List.filled_by(30, number => ForgedEntry { name: "{number}", kept: forged() })
  expect is_accepted(ForgedBook { named: thirty })
  expect not is_accepted(ForgedBook {
    named: thirty + [ForgedEntry { name: "30", kept: forged() }],
  })

  name = each("0", "", " a", "Best", "Last time", "★ ENDLESS", "\x1b[2J", "123456789012345678901")
  expect not is_accepted(ForgedBook { named: [thirty[0], ForgedEntry { name, kept: forged() }] })
  expect not is_accepted(ForgedBook { best: forged(rating: each(none, some(-1))) })
}
