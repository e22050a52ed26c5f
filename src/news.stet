// Something to be said. Each player gets their own wording of it, or none. All that goes into an
// outbox starts as News, which is what lets secrecy.stet cover it.
import ./deck { Part }
import ./explanation
import ./game { Game }
import ./keyboard { Word }
import ./narration
import ./outbox { Outbox }
import ./players { Name, PlayerId }
import ./round { Reveal }

pub type News =
  | nothing
  | public(Text)
  | private(PlayerId, Text)
  | situation(PlayerId, Duration?)
  | lesson(Name)
  | take_back(Name, Word, Word)
  | peek(List<Part>)
  | new_phase(Duration)

pub fn round_ended(state: Game, outcome: Reveal) -> News {
  :public("\n{explanation.of_round(outcome)}\n{narration.between_rounds(state)}")
}

pub fn News.wording(self, state: Game, reader: PlayerId) -> Text? {
  match self {
    :nothing => none
    :public(text) => text
    :private(id, text) => if id == reader { text } else { none }
    :situation(id, left) => if id == reader {
      narration.situation(state, reader, left)
    } else {
      none
    }
    :lesson(teacher) => narration.lesson(teacher, state.view(reader) else panic("a round is on"))
    :take_back(name, first, second) =>
      narration.take_back(name, first, second, state.view(reader) else panic("a round is on"))
    :peek(parts) => narration.peek(parts, state.view(reader) else panic("a round is on"))
    :new_phase(left) => "\n{narration.situation(state, reader, left)}"
  }
}

// Whether a player's outbox went from `before` to `after` by getting their own wording of the news.
pub spec fn is_told(
  before: Outbox?,
  after: Outbox?,
  news: News,
  state: Game,
  id: PlayerId,
) -> Bool {
  opaque

  if not state.roster.ids().has(id) { return after == before }
  news.wording(state, id) returns _ and match news.wording(state, id) {
    some(text) => before is some(was) and after is some(now) and now.is_after(was, text)
    none => after == before
  }
}
