// The steps that a test generates, and the requests that they stand for. There are few of each
// thing, and the addresses are at the end of the universe, so that fixtures often meet, spill and
// overload.
import ../venue { Crash }
import ./rules { Entry, Member, Model, Person }
import ./shapes { Fields, Group }

pub type Step =
  | repatch(Person, Items)
  | place(Person, Items, Trusses)
  | one_by_one(Person, Item)
  | rename(Person, Label, to: Label)
  | hedge(Person, Label, Hedge)
  | limit(Wire, Small)
  | unwire(Wire)
  | replace_token(Member)
  | revoke_token(Member)
  | crash(Crash)

pub type Steps = List<Step> where it.size <= 24

pub type Label = a | b | c | d
pub type Wire = a1 | a2 | a3  // a3 doesn't exist until it's given a limit.
pub type Small = Int where 0 <= it <= 3
pub type Maker = par | wash

// What someone adds to a write, in the hope of holding it back.
pub type Hedge = query | if_match | if_none_match | if_unmodified_since

pub type Item =
  | add(Label, Position, size: Small, locked: Bool?)
  | move(Label, Position)
  | tweak(Label, Tweak)
  | swap(Label, Label)
  | lock(Label, Bool)
  | remove(Label)

pub type Items = List<Item> where it.size <= 3

// A fixture that isn't there is still asked for, which the server has to refuse.
pub fn Item.entries(self, model: Model) -> List<Entry> {
  match self {
    :add(label, position, size, locked) => {
      fields = Fields {
        ..position.fields(),
        model: "par",
        channels: 1 + size,
        watts: 250 * size,
        locked,
      }

      [Entry { verb: :add, name: label.name, fields }]
    }
    :move(label, position) => [changing(label, position.fields())]
    :tweak(label, tweak) => [changing(label, tweak.fields())]
    :swap(one, other) => [
      changing(one, other.position_in(model)),
      changing(other, one.position_in(model)),
    ]
    :lock(label, locked) => [changing(label, Fields { locked })]
    :remove(label) => [Entry { verb: :remove, name: label.name }]
  }
}

fn changing(label: Label, fields: Fields) -> Entry {
  Entry { verb: :change, name: label.name, fields }
}

fn Label.position_in(self, model: Model) -> Fields {
  fixture = model.fixture(@name) else return Fields {}
  Fields { universe: fixture.universe, address: fixture.address, circuit: fixture.circuit }
}

pub data Position { universe: Bool, slot: Small, wire: Wire }

fn Position.fields(self) -> Fields {
  Fields { universe: Int(@universe), address: 506 + 2 * @slot, circuit: @wire.name }
}

// What a change sends. It leaves out each field that's none.
pub data Tweak {
  maker: Maker?,
  size: Small?,
  power: Small?,
  universe: Bool?,
  slot: Small?,
  wire: Wire?,
  locked: Bool?,
}

fn Tweak.fields(self) -> Fields {
  Fields {
    model: @maker.map(maker => "{maker.name}"),
    channels: @size.map(size => 1 + size),
    watts: @power.map(power => 250 * power),
    universe: @universe.map(is_second => Int(is_second)),
    address: @slot.map(slot => 506 + 2 * slot),
    circuit: @wire.map(wire => "{wire.name}"),
    locked: @locked,
  }
}

// A new light in a group. With no label, it gets a name that's never been used. Some are so wide
// that a universe soon runs out of room.
pub data Arrival { label: Label?, size: Small, power: Small, wish: Small?, is_locked: Bool }

pub data Truss {
  universes: List<Bool>,
  wires: List<Wire>,
  moves: List<Label>,
  arrivals: List<Arrival>,
} where 1 <= universes.size <= 3 and 1 <= wires.size <= 3 and moves.size <= 2 and arrivals.size <= 4

pub type Trusses = List<Truss> where it.size <= 3

// `names_used` counts the names that have been made up so far.
pub fn Truss.group(self, edit names_used: Int) -> Group {
  var add = List<Fields>()
  for arrival in @arrivals {
    names_used += 1
    add.push(Fields {
      name: if arrival.label is some(label) { "{label.name}" } else { "new-{names_used}" },
      model: "par",
      channels: [1, 3, 252, 505][arrival.size],
      watts: 250 * arrival.power,
      address: arrival.wish.map(slot => [1, 254, 508, 510][slot]),
      locked: if arrival.is_locked { true } else { none },
    })
  }

  Group {
    universes: @universes.map(is_second => Int(is_second)),
    circuits: @wires.map(wire => "{wire.name}"),
    move: @moves.map(label => "{label.name}"),
    add,
  }
}

// Most requests would be refused on an empty sheet, so every run begins with three fixtures.
pub const opening: List<Step> = [
  :repatch(:ann, [
    :add(:a, Position { universe: false, slot: 0, wire: :a1 }, 1, none),
    :add(:b, Position { universe: false, slot: 1, wire: :a2 }, 1, false),
  ]),
  :repatch(:hal, [:add(:c, Position { universe: true, slot: 0, wire: :a1 }, 2, none)]),
]
