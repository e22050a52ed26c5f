// The offenses and remedies. A card reads "I <deed> your <thing>. I will <fix> you a <gift>."
import random
import ./keyboard { Word }

// The words in each line look alike, so that a small correction can turn one into another.
const deeds = [
  "washed mashed smashed stashed",
  "licked kicked picked locked",
  "fried dried fired hired",
  "sold soiled spoiled boiled",
  "hid bit hit lit",
  "dropped cropped chopped mopped",
  "burned buried married carried",
  "painted printed planted haunted",
  "tickled pickled tackled tricked",
  "shaved saved shamed shared",
  "rented dented scented melted",
  "baked faked raked soaked",
]

const things = [
  "cat car hat rat",
  "boat coat goat moat",
  "mouse house horse blouse",
  "dog log frog hog",
  "duck truck deck desk",
  "beard bread bird board",
  "sock rock clock lock",
  "pants plants ants aunts",
  "kitten mitten kitchen chicken",
  "carpet parrot carrot ferret",
  "wig pig fig twig",
  "toaster poster rooster lobster",
]

const fixes = [
  "bake make fake take",
  "buy bury fry dry",
  "lend send sell mend",
  "find wind feed fold",
  "draw grow throw brew",
  "paint print plant grant",
  "sew show saw stew",
  "bring sing fling swing",
  "cook book hook loan",
  "mail nail sail roll",
]

const gifts = [
  "cake cape cave lake",
  "pie tie pin pen",
  "pony penny bunny nanny",
  "song ring king wing",
  "nap map mop cap",
  "bear beer pear deer",
  "hug mug rug bug",
  "puppy poppy puppet guppy",
  "rose nose hose robe",
  "letter ladder litter platter",
  "castle candle camel canoe",
  "snack snake shake steak",
]

// The choices for one round.
pub data Board { deeds: List<Word>, things: List<Word>, fixes: List<Word>, gifts: List<Word> }

// The two sentences of a card, which have two blanks each.
pub type Part = offense | remedy

// The choices for one part's blanks.
pub data Choices { verbs: List<Word>, nouns: List<Word> }

pub fn Board.choices(self, part: Part) -> Choices {
  match part {
    :offense => Choices { verbs: @deeds, nouns: @things }
    :remedy => Choices { verbs: @fixes, nouns: @gifts }
  }
}

// One choice for each blank. It's either the writer's secret, or a guess at it.
pub data Card { deed: Word, thing: Word, fix: Word, gift: Word }

pub fn Card.sentence(self) -> Text { "I {@deed} your {@thing}. I will {@fix} you a {@gift}." }

pub fn deal_board(edit rng: random.Rng) -> Board {
  Board {
    deeds: deal_choices(edit rng, deeds),
    things: deal_choices(edit rng, things),
    fixes: deal_choices(edit rng, fixes),
    gifts: deal_choices(edit rng, gifts),
  }
}

pub fn Board.deal_card(self, edit rng: random.Rng) -> Card {
  Card {
    deed: pick(edit rng, @deeds),
    thing: pick(edit rng, @things),
    fix: pick(edit rng, @fixes),
    gift: pick(edit rng, @gifts),
  }
}

pub fn Board.offers(self, card: Card) -> Bool {
  @offers_part(:offense, card) and @offers_part(:remedy, card)
}

pub fn Board.offers_part(self, part: Part, card: Card) -> Bool {
  match part {
    :offense => @deeds.has(card.deed) and @things.has(card.thing)
    :remedy => @fixes.has(card.fix) and @gifts.has(card.gift)
  }
}

// Every word that can be on a card.
pub fn all_words() -> List<Word> {
  [deeds[..], things[..], fixes[..], gifts[..]].flat_map(lines => lines.flat_map(words_in))
}

// The order is new each time, so that a writer can't name a choice by its place.
fn deal_choices(edit rng: random.Rng, lines: [Str]) -> List<Word> {
  var choices = words_in(lines[rng.below(lines.size)])
  rng.shuffle(edit choices)
  choices
}

fn pick(edit rng: random.Rng, choices: [Word]) -> Word { choices[rng.below(choices.size)] }

fn words_in(line: Str) -> List<Word> {
  line.words().map(word => Word.of(word) else panic("the deck has only words"))
}
