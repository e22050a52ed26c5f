// One message, from the deal to the guess. The board, the card and the original are private to this
// module, and get out only through `view`, and in the Reveal that ends the round.
import random
import ./autocorrect { Correction, is_corrected }
import ./deck { Board, ByPart, Card, Choices, Part }
import ./keyboard { Word }
import ./memory { Memory, Pair }
import ./players { Player, PlayerId }
import ./slips
import ./word_list { WordList }

pub const max_lessons = 3
pub const max_take_backs = 3
pub const max_apology_size = 10

// What a right part is worth.
pub const blind_points = 2
pub const peeked_points = 1

pub type Apology = List<Word> where 1 <= it.size <= max_apology_size
pub type Phase = teaching | writing | guessing

pub type Refusal =
  | not_an_opponent
  | not_the_writer
  | not_the_guesser
  | no_lessons_left
  | unknown_word(Word)
  | not_a_lesson
  | no_take_backs_left
  | lesson_was_used
  | still_teaching
  | done_teaching
  | already_sent
  | not_sent_yet
  | already_seen
  | not_on_the_board

pub type Round {
  pub readonly writer: Player,
  pub readonly guesser: Player,
  pub readonly phase: Phase = :teaching,
  pub readonly peeked: List<Part> = [],
  pub readonly take_backs: Size = 0,
  board: Board,
  card: Card,
  lessons: List<Pair> = [],
  lessons_in_time: Size = 0,  // how many of them came before the message
  message: List<Correction> = [],
}
  // The guesser is the writer's partner, and never the writer.
  claim @guesser.team == @writer.team and @guesser.id != @writer.id
  claim @lessons.size <= 3
  claim @take_backs <= 3
  claim @lessons_in_time <= @lessons.size
  claim @message.is_empty() == (@phase is not :guessing)
  claim if @phase is not :guessing { @peeked.is_empty() and @lessons_in_time == 0 }
  claim every method { @continues(old self) }

  // The right answer is always one that may be guessed.
  claim @board.offense.offers(@card.offense) and @board.remedy.offers(@card.remedy)

// Whether this is still the round that `was`. Nothing changes its players or its card, takes
// back a peek, or makes the writer wait again. No lesson goes without a take-back being counted.
// Nothing changes a message that's been sent, or which lessons came before it.
pub spec fn Round.continues(self, was: Round) -> Bool {
  @writer == was.writer
    and @guesser == was.guesser
    and @board == was.board
    and @card == was.card
    and @take_backs >= was.take_backs
    and (if @take_backs == was.take_backs { was.lessons.is_prefix_of(@lessons) })
    and (if @phase is :teaching { was.phase is :teaching })
    and was.peeked.is_prefix_of(@peeked)
    and if was.phase is :guessing {
      @phase is :guessing
        and @message == was.message
        and @lessons_in_time == was.lessons_in_time
        and was.lessons[..was.lessons_in_time].is_prefix_of(@lessons)
    }
}

pub fn Round.deal(edit rng: random.Rng, writer: Player, guesser: Player) -> Round {
  proved require guesser.team == writer.team and guesser.id != writer.id

  board = deck.deal_board(edit rng)
  Round { writer, guesser, board, card: deck.deal_card(edit rng, board) }
}

pub spec fn Round.accepts_lesson(
  self,
  list: WordList,
  teacher: Player,
  first: Word,
  second: Word,
) -> Bool {
  teacher.team != @writer.team
    and @lessons.size < 3
    and list.words.has(first)
    and list.words.has(second)
}

// Whether this is `was` with one more lesson. The third lets the writer begin.
pub spec fn Round.is_after_lesson(
  self,
  was: Round,
  teacher: Player,
  first: Word,
  second: Word,
) -> Bool {
  @continues(was)
    and @peeked == was.peeked
    and @take_backs == was.take_backs
    and @lessons == was.lessons + [Pair { first, second, source: :taught(teacher.name) }]
    and @phase == if was.phase is :teaching and @lessons.size == 3 { :writing } else { was.phase }
}

// The writer waits until the lessons are used up, or teaching is ended. Any that are left can still
// be taught later in the round.
pub fn Round.teach(edit self, list: WordList, teacher: Player, first: Word, second: Word) {
  claim succeeds == (old self).accepts_lesson(list, teacher, first, second)
  claim if succeeds { @is_after_lesson(old self, teacher, first, second) }
  claim if fails { self == old self }

  if teacher.team == @writer.team { fail Refusal.not_an_opponent }
  if @lessons.size == max_lessons { fail Refusal.no_lessons_left }
  if not list.has(first) { fail Refusal.unknown_word(first) }
  if not list.has(second) { fail Refusal.unknown_word(second) }

  @lessons.push(Pair { first, second, source: :taught(teacher.name) })
  if @lessons.size == max_lessons { @end_teaching() }
}

// Where the latest lesson of this pair is, if it has been taught.
spec fn latest_lesson(lessons: [Pair], first: Word, second: Word) -> Int? {
  claim (result is none) == every pair in lessons { (pair.first, pair.second) != (first, second) }
  claim if result is some(at) {
    0 <= at < lessons.size and every i in at..lessons.size {
      ((lessons[i].first, lessons[i].second) == (first, second)) == (i == at)
    }
  }

  lessons.find_last_where(pair => pair.first == first and pair.second == second)
}

pub spec fn Round.accepts_take_back(self, player: Player, first: Word, second: Word) -> Bool {
  player.team != @writer.team
    and @take_backs < 3
    and latest_lesson(@lessons, first, second) is some(at)
    and (@message.is_empty() or at >= @lessons_in_time)
}

// Whether this is `was` without its latest lesson of this pair. Nothing is left of that lesson, and
// nothing else changes but the count of take-backs.
pub spec fn Round.is_after_take_back(self, was: Round, first: Word, second: Word) -> Bool {
  self == Round { ..was, lessons: @lessons, take_backs: @take_backs }
    and @take_backs == was.take_backs + 1
    and latest_lesson(was.lessons, first, second) is some(at)
    and @lessons == was.lessons[..at] + was.lessons[at + 1..]
}

// Takes back the latest lesson of this pair, whoever taught it.
pub fn Round.unteach(edit self, player: Player, first: Word, second: Word) {
  claim succeeds == (old self).accepts_take_back(player, first, second)
  claim if succeeds { @is_after_take_back(old self, first, second) }
  claim if fails { self == old self }

  // The writer's team can't find a pair out by trying to take it back.
  claim if player.team == @writer.team { fails Refusal.not_an_opponent }

  if player.team == @writer.team { fail Refusal.not_an_opponent }
  at = @lessons.find_last_where(pair => pair.first == first and pair.second == second)
    else fail Refusal.not_a_lesson
  if @take_backs == max_take_backs { fail Refusal.no_take_backs_left }

  // The message is final, so the lessons that it was corrected by have to stay and explain it.
  // Whether this one changed a word isn't asked, since the answer would tell of the original.
  if @phase is :guessing and at < @lessons_in_time { fail Refusal.lesson_was_used }

  _ = @lessons.remove(at)
  @take_backs += 1
}

pub fn Round.pass(edit self, player: Player) {
  claim succeeds == (player.team != @writer.team and old @phase is :teaching)

  if player.team == @writer.team { fail Refusal.not_an_opponent }
  if @phase is not :teaching { fail Refusal.done_teaching }
  @end_teaching()
}

pub fn Round.end_teaching(edit self) {
  claim self
    == Round { ..old self, phase: if old @phase is :teaching { :writing } else { old @phase } }

  if @phase is :teaching { @phase = :writing }
}

pub spec fn Round.accepts_message(self, sender: PlayerId) -> Bool {
  sender == @writer.id and @phase is :writing
}

// Whether this is `was` with the apology sent: slipped, and then corrected by the memory `before`
// the round and every lesson so far, all of which count as in time.
pub spec fn Round.is_after_sending(
  self,
  was: Round,
  list: WordList,
  before: Memory,
  apology: Apology,
) -> Bool {
  @continues(was)
    and @phase is :guessing
    and @peeked.is_empty()
    and @take_backs == was.take_backs
    and @lessons == was.lessons
    and @lessons_in_time == was.lessons.size
    and @message.size == apology.size
    and (every at, word in @message { word.meant == apology[at] })
    and (every word in @message {
      word.typed == word.meant or slips.is_one_slip(word.meant.bytes, word.typed.bytes)
    })
    and range_list(0, apology.size).count(at => @message[at].typed != apology[at])
      == apology.size.ceil_div(3)
    and is_corrected(@message, list.words, memory.most_recent(before.pairs + was.lessons))
}

// Corrects the apology once and for all, by the memory `before` the round and the lessons so far.
pub fn Round.send(
  edit self,
  edit rng: random.Rng,
  list: WordList,
  before: Memory,
  sender: PlayerId,
  apology: Apology,
) {
  claim succeeds == (old self).accepts_message(sender)
  claim if succeeds { @is_after_sending(old self, list, before, apology) }
  claim if fails { self == old self }

  if sender != @writer.id { fail Refusal.not_the_writer }
  match @phase {
    :teaching => fail Refusal.still_teaching
    :guessing => fail Refusal.already_sent
    :writing => {}
  }

  var habits = before
  habits.learn(@lessons)
  @lessons_in_time = @lessons.size
  @message = autocorrect.correct(list, habits, apology, slips.add_slips(edit rng, apology))
  @phase = :guessing
}

pub spec fn Round.accepts_peek(self, player: PlayerId, parts: [Part]) -> Bool {
  player == @guesser.id and @phase is :guessing and any part in parts { not @peeked.has(part) }
}

// Whether this is `was` with these parts peeked at too, and no other change.
pub spec fn Round.is_after_peek(self, was: Round, parts: [Part]) -> Bool {
  self == Round { ..was, peeked: @peeked } and every part: Part {
    @peeked.has(part) == (was.peeked.has(part) or parts.has(part))
  }
}

// Returns the parts that are newly shown.
pub fn Round.peek(edit self, player: PlayerId, parts: [Part]) -> List<Part> {
  claim succeeds == (old self).accepts_peek(player, parts)
  claim if succeeds { @is_after_peek(old self, parts) }
  claim if fails { self == old self }

  if player != @guesser.id { fail Refusal.not_the_guesser }
  if @phase is not :guessing { fail Refusal.not_sent_yet }
  unseen = parts.filter(part => not @peeked.has(part))
  if unseen.is_empty() { fail Refusal.already_seen }

  @peeked.extend(unseen)
  unseen
}

// All that one player may know while the round is on.
pub data View {
  writer: Player,
  guesser: Player,
  is_opponent: Bool,  // whether this player is on the team that teaches
  phase: Phase,
  lessons_left: Int,
  delivered: List<Word>,
  choices: ByPart<Choices?>,  // for the writer's team, only after a peek
  card: Card?,                // only for the writer
  lessons: List<Pair>?,       // only for the opponents
}

pub fn Round.view(self, viewer: Player) -> View {
  claim result.is_opponent == (viewer.team != @writer.team)
  claim result.phase == @phase
  claim result.delivered == @message.map(word => word.chosen.word)
  claim result.card == if viewer.id == @writer.id { @card } else { none }
  claim result.choices.offense
    == if viewer.team != @writer.team or @peeked.has(:offense) { @board.offense } else { none }
  claim result.choices.remedy
    == if viewer.team != @writer.team or @peeked.has(:remedy) { @board.remedy } else { none }
  claim (result.lessons is none) == (viewer.team == @writer.team)

  is_opponent = viewer.team != @writer.team
  View {
    writer: @writer,
    guesser: @guesser,
    is_opponent,
    phase: @phase,
    lessons_left: max_lessons - @lessons.size,
    delivered: @message.map(word => word.chosen.word),
    choices: ByPart {
      offense: @choices_for(viewer, :offense),
      remedy: @choices_for(viewer, :remedy),
    },
    card: if viewer.id == @writer.id { @card } else { none },
    lessons: if is_opponent { @lessons } else { none },
  }
}

fn Round.choices_for(self, viewer: Player, part: Part) -> Choices? {
  if viewer.team != @writer.team or @peeked.has(part) { @board.at(part) } else { none }
}

pub spec fn Round.delivered(self) -> [Word] { @message.map(word => word.chosen.word) }

// Who a proof of secrecy is about. A teammate is anyone else on the writer's team.
pub type Role = writer | teammate | opponent

// Whether two rounds agree on as much of the card and the board as this role may see.
pub spec fn Round.is_dealt_like(self, other: Round, role: Role) -> Bool {
  (if role is :writer { @card == other.card })
    and (if role is :opponent or @peeked.has(:offense) { @board.offense == other.board.offense })
    and (if role is :opponent or @peeked.has(:remedy) { @board.remedy == other.board.remedy })
}

// Whether two rounds differ in nothing but what this role may not see of the card and the board,
// and what was typed to get the same corrected words. A field that isn't listed here counts as a
// secret.
pub spec fn Round.looks_like(self, other: Round, role: Role) -> Bool {
  @writer == other.writer
    and @guesser == other.guesser
    and @phase == other.phase
    and @peeked == other.peeked
    and @take_backs == other.take_backs
    and @lessons == other.lessons
    and @lessons_in_time == other.lessons_in_time
    and @delivered() == other.delivered()
    and @is_dealt_like(other, role)
}

// Only the writer can tell one card from another, and only an opponent can tell choices apart that
// haven't been peeked at. Nobody can tell what was typed to get the same result.
pub proof fn a_view_keeps_the_secret(a: Round, b: Round, viewer: Player, role: Role) {
  require if viewer.id == a.writer.id { role is :writer }
  require if viewer.team != a.writer.team { role is :opponent }
  require a.looks_like(b, role)

  claim a.view(viewer) == b.view(viewer)
}

pub type Ending = guessed(Card) | out_of_time | walked_out

// Everything about a round that's over. The message is empty if it was never sent.
pub data Reveal {
  writer: Player,
  guesser: Player,
  board: Board,
  peeked: List<Part>,
  card: Card,
  lessons: List<Pair>,
  lessons_in_time: Size,
  message: List<Correction>,
  ending: Ending,
}

// What a round leaves in the memory: all of its lessons, even late ones, and then the message as it
// was corrected. The original is never learned.
pub spec fn Round.pairs_to_learn(self) -> [Pair] { @lessons + memory.overheard_in(@delivered()) }

// Whether this tells what really happened in `round`.
pub spec fn Reveal.is_of(self, round: Round, ending: Ending) -> Bool {
  @writer == round.writer
    and @guesser == round.guesser
    and @board == round.board
    and @peeked == round.peeked
    and @card == round.card
    and @lessons == round.lessons
    and @lessons_in_time == round.lessons_in_time
    and @message == round.message
    and @ending == ending
}

pub spec fn Round.accepts_guess(self, player: PlayerId, guess: Card) -> Bool {
  player == @guesser.id
    and @phase is :guessing
    and (if @peeked.has(:offense) {
      @board.offense.verbs.has(guess.offense.verb) and @board.offense.nouns.has(guess.offense.noun)
    })
    and (if @peeked.has(:remedy) {
      @board.remedy.verbs.has(guess.remedy.verb) and @board.remedy.nouns.has(guess.remedy.noun)
    })
}

pub fn Round.guess(self, player: PlayerId, guess: Card) -> Reveal {
  claim succeeds == @accepts_guess(player, guess)
  claim if succeeds { result.is_of(self, :guessed(guess)) }

  if player != @guesser.id { fail Refusal.not_the_guesser }
  if @phase is not :guessing { fail Refusal.not_sent_yet }

  // A blind part isn't checked, since a refusal would tell of its choices.
  if @peeked.any(part => not @board.at(part).offers(guess.at(part))) {
    fail Refusal.not_on_the_board
  }

  @disclose(:guessed(guess))
}

// Ends a phase that has run out of time. That ends the round too, unless it was the teaching.
pub fn Round.time_out(edit self) -> Reveal? {
  claim (result is none) == (old @phase is :teaching)
  claim match result {
    some(outcome) => outcome.is_of(old self, :out_of_time) and self == old self
    none => self == Round { ..old self, phase: :writing }
  }

  if @phase is not :teaching { return @disclose(:out_of_time) }
  @end_teaching()
  none
}

// Whether this player still has a move to make that nobody else can.
pub spec fn Round.needs(self, player: PlayerId) -> Bool {
  match @phase {
    :teaching | :writing => player == @writer.id or player == @guesser.id
    :guessing => player == @guesser.id
  }
}

// Ends the round if it can't go on without this player.
pub fn Round.lose_player(self, player: PlayerId) -> Reveal? {
  claim (result is not none) == @needs(player)
  claim if result is some(outcome) { outcome.is_of(self, :walked_out) }

  is_needed = player == @guesser.id or (player == @writer.id and @phase is not :guessing)
  if is_needed { @disclose(:walked_out) } else { none }
}

fn Round.disclose(self, ending: Ending) -> Reveal {
  Reveal {
    writer: @writer,
    guesser: @guesser,
    board: @board,
    peeked: @peeked,
    card: @card,
    lessons: @lessons,
    lessons_in_time: @lessons_in_time,
    message: @message,
    ending,
  }
}

pub fn Reveal.got(self, part: Part) -> Bool {
  @ending is :guessed(guess) and guess.at(part) == @card.at(part)
}

spec fn published_points(is_right: Bool, is_peeked: Bool) -> Int {
  if not is_right { 0 } else if is_peeked { 1 } else { 2 }
}

pub fn Reveal.points(self) -> Int {
  // Each part is scored by itself, and needs both of its words.
  claim if @ending is :guessed(guess) {
    result
      == published_points(guess.offense == @card.offense, @peeked.has(:offense))
        + published_points(guess.remedy == @card.remedy, @peeked.has(:remedy))
  }

  // Only the card itself, guessed blind, gets full marks, and there's nothing without a guess.
  claim (result == 4) == (@ending == :guessed(@card) and @peeked.is_empty())
  claim if @ending is not :guessed(_) { result == 0 }

  @points_for(:offense) + @points_for(:remedy)
}

fn Reveal.points_for(self, part: Part) -> Int {
  if not @got(part) { 0 } else if @peeked.has(part) { peeked_points } else { blind_points }
}
