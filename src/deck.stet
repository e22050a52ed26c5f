// The offenses and remedies. A card reads "I <deed> your <thing>. I will <fix> you a <gift>."
import random
import ./keyboard { Word }

// The words in each line look alike, so that a small correction can turn one into another.
const deeds = [
  "washed mashed smashed stashed",
  "licked kicked picked locked",
  "fried dried fired hired",
  "sold soiled spoiled boiled",
  "hid bit hit lit",
  "dropped cropped chopped mopped",
  "burned buried married carried",
  "painted printed planted haunted",
  "tickled pickled tackled tricked",
  "shaved saved shamed shared",
  "rented dented scented melted",
  "baked faked raked soaked",
]

const things = [
  "cat car hat rat",
  "boat coat goat moat",
  "mouse house horse blouse",
  "dog log frog hog",
  "duck truck deck desk",
  "beard bread bird board",
  "sock rock clock lock",
  "pants plants ants aunts",
  "kitten mitten kitchen chicken",
  "carpet parrot carrot ferret",
  "wig pig fig twig",
  "toaster poster rooster lobster",
]

const fixes = [
  "bake make fake take",
  "buy bury fry dry",
  "lend send sell mend",
  "find wind feed fold",
  "draw grow throw brew",
  "paint print plant grant",
  "sew show saw stew",
  "bring sing fling swing",
  "cook book hook loan",
  "mail nail sail roll",
]

const gifts = [
  "cake cape cave lake",
  "pie tie pin pen",
  "pony penny bunny nanny",
  "song ring king wing",
  "nap map mop cap",
  "bear beer pear deer",
  "hug mug rug bug",
  "puppy poppy puppet guppy",
  "rose nose hose robe",
  "letter ladder litter platter",
  "castle candle camel canoe",
  "snack snake shake steak",
]

// The two sentences of a card. Each has two blanks, for a verb and a noun.
pub type Part = offense | remedy

// Something of each part.
pub data ByPart<T> { offense: T, remedy: T }

pub fn ByPart.at(self, part: Part) -> read T {
  match part {
    :offense => @offense
    :remedy => @remedy
  }
}

// The choices for one part's blanks, and one word for each of them.
pub data Choices { verbs: List<Word>, nouns: List<Word> }
pub data Pick { verb: Word, noun: Word }

pub fn Choices.offers(self, pick: Pick) -> Bool { @verbs.has(pick.verb) and @nouns.has(pick.noun) }

// The choices for one round.
pub type Board = ByPart<Choices>

// Either the writer's secret, or a guess at it.
pub type Card = ByPart<Pick>

// Makes a card from its four words, in the order that they're read.
pub fn card_of(deed: Word, thing: Word, fix: Word, gift: Word) -> Card {
  Card { offense: Pick { verb: deed, noun: thing }, remedy: Pick { verb: fix, noun: gift } }
}

pub fn sentence_of(card: Card) -> Text {
  Card { offense, remedy } = card
  "I {offense.verb} your {offense.noun}. I will {remedy.verb} you a {remedy.noun}."
}

pub fn deal_board(edit rng: random.Rng) -> Board {
  Board {
    offense: Choices {
      verbs: deal_choices(edit rng, deeds),
      nouns: deal_choices(edit rng, things),
    },
    remedy: Choices { verbs: deal_choices(edit rng, fixes), nouns: deal_choices(edit rng, gifts) },
  }
}

pub fn deal_card(edit rng: random.Rng, board: Board) -> Card {
  Card { offense: board.offense.pick(edit rng), remedy: board.remedy.pick(edit rng) }
}

// Every word that can be on a card.
pub fn all_words() -> List<Word> {
  [deeds[..], things[..], fixes[..], gifts[..]].flat_map(lines => lines.flat_map(words_in))
}

// The order is new each time, so that a writer can't name a choice by its place.
fn deal_choices(edit rng: random.Rng, lines: [Str]) -> List<Word> {
  var choices = words_in(lines[rng.below(lines.size)])
  rng.shuffle(edit choices)
  choices
}

fn Choices.pick(self, edit rng: random.Rng) -> Pick {
  Pick { verb: @verbs[rng.below(@verbs.size)], noun: @nouns[rng.below(@nouns.size)] }
}

fn words_in(line: Str) -> List<Word> {
  line.words().map(word => Word.of(word) else panic("the deck has only words"))
}
