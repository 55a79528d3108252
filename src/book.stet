// All of the teacher's work: her phrases, and the dances that she chains them into.
import json { Json }
import ./chain { a_repeat_joins_throughout, chain, ending_foot, joins }
import ./phrase { Foot, Phrase, Side, mirroring_twice_restores }

// A part refers to its phrase by position, so that a correction reaches every dance that uses it.
pub data Part { phrase: Size, side: Side }

fn Part.mirrored(self) -> Part { Part { ..self, side: @side.other() } }

// A later edit can spoil a join, so it's `chain` that decides how much of this can be danced.
pub data Dance { name: Text, parts: List<Part> = [] }

// Copies of a book share their phrases, so that it's cheap to keep one for each undo.
pub type Book { pub readonly phrases: List<Frozen<Phrase>>, pub readonly dances: List<Dance> }
  // There's always a phrase and a dance to work on, though they may be empty.
  claim @phrases.size > 0 and @dances.size > 0
  claim every dance in @dances {
    every part in dance.parts { part.phrase < @phrases.size }
  }

pub Book is Json { is_saved = true }

pub data PhraseInUse { dance: Text }
pub data WrongFoot { first: Phrase, second: Phrase }

// Why a dance can't be repeated. A bad join has the number of the part that doesn't join.
pub type Unrepeatable = no_parts | bad_join(Size) | same_foot(Foot)

pub fn Book.new() -> Book {
  Book { phrases: [empty_phrase("Phrase 1")], dances: [Dance { name: "Dance 1" }] }
}

pub fn Book.add_phrase(edit self) {
  claim @dances == old @dances
  claim @phrases.size == old @phrases.size + 1 and (old @phrases).is_prefix_of(@phrases)

  @phrases.push(empty_phrase(unused_name("Phrase", @phrases.map(phrase => phrase.name))))
}

pub fn Book.set_phrase(edit self, index: Size, take phrase: Phrase) {
  require index < @phrases.size

  claim @dances == old @dances
  claim @phrases[index].value == old phrase
    and @phrases.without(index) == (old @phrases).without(index)

  @phrases[index] = Frozen.of(phrase)
}

// Removing the only phrase leaves an empty one in its place.
pub fn Book.remove_phrase(edit self, index: Size) {
  require index < @phrases.size

  claim fails == (old @dances).any(dance => dance.parts.any(part => part.phrase == index))
  claim if fails { self == old self }

  // No other phrase goes with it.
  claim if succeeds and old @phrases.size > 1 { @phrases == (old @phrases).without(index) }

  // Every dance still has its name, and the phrases that it had.
  claim @dances.size == old @dances.size
  claim every d, dance in old @dances { @dances[d].name == dance.name }
  claim every d, dance in old @dances {
    @dances[d].parts.size == dance.parts.size and every p, part in dance.parts {
      @dances[d].parts[p].side == part.side
        and @phrases[@dances[d].parts[p].phrase] == (old @phrases)[part.phrase]
    }
  }

  if @dances.first_where(dance => dance.parts.any(part => part.phrase == index)) is some(user) {
    fail PhraseInUse { dance: user.name }
  }

  @dances = @dances.map(dance => Dance { ..dance, parts: renumbered(dance.parts, index) })
  @phrases.remove(index)
  if @phrases.is_empty() { @phrases.push(empty_phrase("Phrase 1")) }
}

fn renumbered(parts: [Part], removed: Size) -> List<Part> {
  parts.map(part => if part.phrase > removed {
    Part { ..part, phrase: part.phrase - 1 }
  } else {
    part
  })
}

pub fn Book.add_dance(edit self) {
  claim @phrases == old @phrases
  claim @dances.size == old @dances.size + 1 and (old @dances).is_prefix_of(@dances)

  @dances.push(Dance { name: unused_name("Dance", @dances.map(dance => dance.name)) })
}

pub fn Book.rename_dance(edit self, index: Size, name: Str) {
  require index < @dances.size

  claim differs_only_in_dance(self, old self, index)
  claim @dances[index].name == name and @dances[index].parts == (old @dances)[index].parts

  @dances[index].name = name
}

// Removing the only dance leaves an empty one in its place.
pub fn Book.remove_dance(edit self, index: Size) {
  require index < @dances.size

  claim @phrases == old @phrases
  claim if old @dances.size > 1 { @dances == (old @dances).without(index) }

  @dances.remove(index)
  if @dances.is_empty() { @dances.push(Dance { name: "Dance 1" }) }
}

pub fn Book.phrase_for(self, part: Part) -> Phrase {
  claim if part.side is :as_written { result == @phrases[part.phrase].value }
  claim if part.side is :mirrored { result == @phrases[part.phrase].value.mirrored() }

  @phrases[part.phrase].value.on(part.side)
}

pub fn Book.phrases_in(self, dance: Dance) -> List<Phrase> {
  claim result.size == dance.parts.size
  claim every i, part in dance.parts { result[i] == @phrase_for(part) }

  dance.parts.map(part => @phrase_for(part))
}

// Returns both sides of every phrase.
pub fn Book.all_parts(self) -> List<Part> {
  var parts = List<Part>()
  for phrase in 0..@phrases.size {
    for side in Side.all { parts.push(Part { phrase, side }) }
  }

  parts
}

// Says why the part can't go at this position, if it doesn't join the one before.
pub fn Book.misfit(self, dance: Size, at: Size, part: Part) -> WrongFoot? {
  require dance < @dances.size and at <= @dances[dance].parts.size and part.phrase < @phrases.size

  if at == 0 { return none }
  (first, second) = (@phrase_for(@dances[dance].parts[at - 1]), @phrase_for(part))
  if joins(first, second) { none } else { WrongFoot { first, second } }
}

pub fn Book.insert_part(edit self, dance: Size, at: Size, part: Part) {
  require dance < @dances.size and at <= @dances[dance].parts.size and part.phrase < @phrases.size

  claim succeeds
    == (at == 0 or joins(@phrase_for((old @dances)[dance].parts[at - 1]), @phrase_for(part)))
  claim if fails { self == old self }

  // It goes in right after the part whose join was checked, and the rest keep their order.
  spec had = (old @dances)[dance].parts
  claim if succeeds { @dances[dance].parts == had[..at] + [part] + had[at..] }
  claim differs_only_in_parts(self, old self, dance)

  if @misfit(dance, at, part) is some(reason) { fail reason }
  @dances[dance].parts.insert(at, part)
}

pub fn Book.remove_part(edit self, dance: Size, at: Size) {
  require dance < @dances.size and at < @dances[dance].parts.size

  claim @dances[dance].parts == (old @dances)[dance].parts.without(at)
  claim differs_only_in_parts(self, old self, dance)

  @dances[dance].parts.remove(at)
}

pub fn Book.mirror_part(edit self, dance: Size, at: Size) {
  require dance < @dances.size and at < @dances[dance].parts.size

  spec had = (old @dances)[dance].parts
  claim @phrase_for(@dances[dance].parts[at]) == @phrase_for(had[at]).mirrored()
  claim @dances[dance].parts == had.with_item_at(at, Part { ..had[at], side: had[at].side.other() })
  claim differs_only_in_parts(self, old self, dance)

  @dances[dance].parts[at] = @dances[dance].parts[at].mirrored()
}

// Adds every part again on its other side, if the dancer can then go through to the new end.
pub fn Book.repeat_dance(edit self, dance: Size) {
  require dance < @dances.size

  spec had = (old @dances)[dance].parts
  spec once = (old self).phrases_in((old @dances)[dance])
  claim succeeds
    == (once.size > 0
      and (every i in 1..once.size { joins(once[i - 1], once[i]) })
      and ending_foot(once[once.size - 1]) != once[0].starts_on)
  claim if fails { self == old self }

  // The earlier parts stay, and the same phrases follow in the same order, each on the other foot.
  claim differs_only_in_parts(self, old self, dance)
  claim if succeeds {
    @dances[dance].parts.size == 2 * had.size and had.is_prefix_of(@dances[dance].parts)
  }

  claim if succeeds {
    every i, part in had {
      @dances[dance].parts[had.size + i].phrase == part.phrase
        and @dances[dance].parts[had.size + i].side != part.side
        and @phrase_for(@dances[dance].parts[had.size + i]) == once[i].mirrored()
    }
  }

  // She's never left with parts that can't be danced.
  claim if succeeds and @phrases_in(@dances[dance]) returns repeated {
    every i in 1..repeated.size { joins(repeated[i - 1], repeated[i]) }
  }

  phrases = @phrases_in(@dances[dance])
  if phrases.is_empty() { fail Unrepeatable.no_parts }

  danced = chain(phrases).size
  if danced < phrases.size { fail Unrepeatable.bad_join(danced + 1) }

  last = phrases[phrases.size - 1]
  if not joins(last, phrases[0].mirrored()) { fail Unrepeatable.same_foot(ending_foot(last)) }

  repeat = @dances[dance].parts.map(part => part.mirrored())
  @dances[dance].parts.append(repeat)

  spec parts = @dances[dance].parts
  prove every i, phrase in phrases {
    @phrase_for(parts[phrases.size + i]) == phrase.mirrored()
  } by {
    mirroring_twice_restores(@phrases[had[i].phrase].value)
  }

  spec twice = @phrases_in(@dances[dance])
  proof a_repeat_joins_throughout(phrases, twice)
}

spec fn differs_only_in_dance(a: Book, b: Book, dance: Int) -> Bool {
  a.phrases == b.phrases
    and a.dances.size == b.dances.size
    and every d in 0..a.dances.size { d == dance or a.dances[d] == b.dances[d] }
}

spec fn differs_only_in_parts(a: Book, b: Book, dance: Int) -> Bool {
  differs_only_in_dance(a, b, dance)
    and every d in 0..a.dances.size { a.dances[d].name == b.dances[d].name }
}

fn empty_phrase(name: Str) -> Frozen<Phrase> { Frozen.of(Phrase { name }) }

fn unused_name(kind: Str, names: [Text]) -> Text {
  var number = names.size + 1
  while names.has("{kind} {number}") { number += 1 }
  "{kind} {number}"
}
