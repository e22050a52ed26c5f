// The help, and the rules as they're published to players.
import ./keyboard { far_cost, near_cost }
import ./memory { Memory, memory_size, pull }
import ./round { blind_points, max_apology_size, max_lessons, max_take_backs, peeked_points }

pub fn commands() -> Text {
  """
    start             deal the next round
    teach WORD WORD   teach the autocorrect that the second word follows the first
    unteach WORD WORD take back a pair that your team taught this round
    pass              let the writer begin, without waiting for more lessons
    send APOLOGY      send your apology
    guess A B C D     fill in the four blanks, for {blind_points} points a part if you guess it blind
    peek offense      see the offense's choices, which makes it worth {peeked_points} point, not {blind_points}
    peek remedy       do the same for the remedy
    peek              do the same for both
    look              see the round again
    habits            see what the autocorrect remembers from earlier rounds
    lookup WORD       see whether it knows a word
    who               see the teams
    switch            change teams, between rounds
    rules             see how to play, and how words are corrected
    quit              leave
    """
}

pub fn rules() -> Text {
  taught: memory.Source = :taught("someone")
  """
    The teams take turns. One player is dealt a secret offense and remedy, and has
    {max_apology_size} words to get them across to a partner. But first, the other team
    teaches the autocorrect up to {max_lessons} pairs of words, in secret.

    Anyone on that team can unteach one of the round's lessons, up to {max_take_backs} times a round.
    It's then as if it had never been taught, and the team has it to spend again.
    But once the apology is sent, the lessons that came before it have to stay.

    The other team sees four choices for each blank, but the writer's team sees only
    the blanks. Once the apology has come, the partner may peek at the choices for
    the offense, the remedy or both, while the clock runs on. A part is right if both
    of its words are exactly the card's. That's worth {blind_points} points if it was guessed
    blind, and {peeked_points} point if it was peeked at. Any words will do for a blind guess, but
    after a peek they must be among that part's choices.

    One word in three gets a slip to a neighboring key. Then, from left to right,
    each word is replaced by the one in the word list that costs the least:
      cost = keys - habit
      keys:  {near_cost} for each letter changed to a key that it touches, and {far_cost} for each
             other letter changed, added or dropped, by the cheapest route
      habit: the strongest pull of any remembered pair that ends in that word
                          just after the pair's first word   anywhere else
               taught     {"{pull(taught, true)}".pad_end(35)}{pull(taught, false)}
               overheard  {"{pull(:overheard, true)}".pad_end(35)}{pull(:overheard, false)}
    A tie goes to the earlier word in the list.

    It remembers the last {memory_size} pairs, from both teams' lessons and from the corrected
    messages that it has overheard. So what you teach will be waiting for you, too.

    Running out of time to write or to guess is a miss. At a second miss you're
    taken to be away, and lose your seat. Typing anything clears your misses.
    """
}

pub fn habits(learned: Memory) -> Text {
  if learned.pairs.is_empty() { return "The autocorrect has no habits from earlier rounds." }
  stories = learned.pairs.map(pair => "  {pair.story()}")
  "From earlier rounds, oldest first:\n{stories.join("\n")}"
}
