// The seven evenings of the apprentice's week, each harder than the last, and the nights after
// them.
import ./things { Thing, tea_things }

pub table Evening | label: Str  | title: Str                 | lesson: Str {
  monday          | "Monday"    | "The loose loop"           | "Both accidents began with the cozy. Rewind it by one event, and then let go."
  tuesday         | "Tuesday"   | "One thing led to another" | "Follow the red threads back. Cutting a chain undoes all that came after, but its root may lie buried."
  wednesday       | "Wednesday" | "Buried treasure"          | "An accident lies behind something precious. Leave that thing be, and undo the cause."
  thursday        | "Thursday"  | "A happy accident"         | "Some good came of the mischief. Cut the chain after the gold thread leaves it."
  friday          | "Friday"    | "Crossed threads"          | "Look before you cast. The wizard only sets out at your first spell."
  saturday        | "Saturday"  | "A full house"             | "The wand is getting frisky. If you miss a thing, wait for it to swing back."
  sunday          | "Sunday"    | "Pandemonium"              | "Everything has happened at once. There's a way through, as there always is."
  dusk            | "Dusk"      | "A flaw in the making"     | "One thing was made wrong. Undo its flaw, but no more, as a heart shares the step before."
  midnight        | "Midnight"  | "Warts and all"            | "Two flaws look alike, but a heart depends on one. Let that one stand, and cut its trouble further down."
  dawn            | "Dawn"      | "False dawn"               | "The forecast that mends the most per rewind is a lure. Plan the whole way before you cast."
}

const any_guest = Thing.all.filter(thing => not tea_things.has(thing))
const any_culprit = Thing.all.filter(thing => thing != :teapot)

// What goes into the rooms of an evening or a night.
pub data Recipe {
  things: Int,
  // The things that may join the tea things, and those that may get up to mischief.
  guests: List<Thing> = any_guest,
  culprits: List<Thing> = any_culprit,
  // The length of each chain of mischief.
  chains: List<Int>,
  accidents: Int,
  // Keepsakes that came before the trouble, that lie on top of an accident, and that came of
  // mischief.
  early: Int,
  burying: Int = 0,
  lucky: Int = 0,
  // Flaws of each kind. Each takes the place of the first piece of mischief in one of the chains.
  must_go: Int = 0,
  must_stay: Int = 0,
  // Whether the best-looking forecasts at the start all put par out of reach.
  has_lure: Bool = false,
  // How many rewinds the shortest plan takes.
  par: Int,
}
  // A lure is laid in the last two chains (trouble.stet). The last is two links long: the one flaw
  // that must go, and the mischief that's the bait.
  where not has_lure or (must_go == 1 and chains.size >= 2 and chains.last() == 2)

// The week always begins with the cozy snagging the pot.
pub table recipe_for(evening: Evening) -> Recipe {
  :monday    => Recipe { things: 5, guests: [:knitting, :boots, :supper], culprits: [:cozy], chains: [1], accidents: 2, early: 3, par: 1 }
  :tuesday   => Recipe { things: 6, chains: [3, 1], accidents: 4, early: 3, par: 2 }
  :wednesday => Recipe { things: 6, chains: [2, 2], accidents: 4, early: 2, burying: 1, par: 3 }
  :thursday  => Recipe { things: 7, chains: [4, 1], accidents: 4, early: 2, lucky: 1, par: 3 }
  :friday    => Recipe { things: 7, chains: [3, 3], accidents: 5, early: 1, burying: 2, lucky: 1, par: 4 }
  :saturday  => Recipe { things: 8, chains: [4, 3], accidents: 6, early: 2, burying: 1, lucky: 2, par: 4 }
  :sunday    => Recipe { things: 8, chains: [3, 2, 2], accidents: 7, early: 2, burying: 2, lucky: 2, par: 5 }
  :dusk      => Recipe { things: 6, chains: [2, 2], accidents: 5, early: 0, burying: 2, must_go: 1, par: 3 }
  :midnight  => Recipe { things: 7, chains: [2, 2, 1], accidents: 6, early: 0, burying: 1, must_go: 1, must_stay: 1, par: 4 }
  :dawn      => Recipe { things: 7, chains: [2, 2, 2], accidents: 7, early: 1, must_go: 1, must_stay: 1, has_lure: true, par: 4 }
}

pub fn Evening.is_night(self) -> Bool { Int(self) > Int(Evening.sunday) }

// How long the wand takes to pass each thing. It gets quicker through the week, and the nights have
// Friday's pace.
pub fn Evening.ms_per_place(self) -> Int {
  1000 - 75 * Int(if @is_night() { Evening.friday } else { self })
}

// Dawn goes on for as long as you like.
pub fn Evening.next(self) -> Evening { Evening.all.get(Int(self) + 1) else self }
