# What I Meant to Say

A team word game where you type an apology through an autocorrect that your opponents have been
teaching bad habits. It's a TCP server, which players reach with a line-by-line client such as `nc`.

## Playing

    stet build
    tmp/main --listen 127.0.0.1:9000

Then 4 to 12 players each run `nc 127.0.0.1 9000`, give a name, and anyone types `start`. To let other
machines in, listen on `0.0.0.0:9000`. There's one table and no sign-in, so it's for a network of
friends, and nothing is saved.

| Option | Default | |
|-|-|-|
| `--words FILE` | 2,500 everyday words | The word list, up to 4 MB, one word to a line. Put common words first. |
| `--turns N` | 4 | How many messages each team sends in a match |
| `--clock TIME` | 90s | How long teaching, writing and guessing may each take |

In each round, the writer is secretly dealt a card, with an offense and a remedy. The opponents see
the choices for each blank, in a random order:

    I [stashed washed smashed mashed] your [rat car cat hat].
    I will [fake take make bake] you a [cave lake cake cape].

The writer's team sees only the blanks, so the writer has to get the words themselves across:

    I ____ your ____.
    I will ____ you a ____.

1. The opponents teach up to three pairs of words, as in `teach your hat`, or `pass`. A pair is two
   words in a row, and not an order to swap one for the other. `unteach your hat` takes one back.
2. The writer has ten words: `send Sorry I washed your cat. Will bake you a cake!`
3. The partner reads the mangled result, with nothing to mark which words were changed. They may
   `peek offense`, `peek remedy`, or `peek` at both, which shows their team those choices.
4. The partner tries `guess washed hat bake cake`. A part is right if both of its words are the
   card's. **That's worth 2 points if it was guessed blind, and 1 if it was peeked at.**
5. Everyone sees the choices, the card, the original, and why each word was replaced:

       cat -> hat: force of habit.
           hat costs -7: keys 4 - habit 11 (bo taught "your hat")
           cat costs 0: keys 0 - habit 0

Anyone on the teaching team can `unteach` one of the round's lessons, whoever taught it, and the team
can do that three times a round. It's then as if that lesson had never been taught, and they have it
to spend again. The clock runs on, and the writer's team isn't told which pair it was. **Once the
apology is sent, the lessons that came before it have to stay,** since it's been corrected by them.

Running out of time to write or to guess is a miss. A player who misses twice, and types nothing in
between, loses their seat. They may join again as a newcomer.

`help` lists the other commands, and `rules` prints the mix below.

## The published mix

One word in three, rounded up, has one letter slipped to a key that touches it on a QWERTY keyboard.
Then, from left to right, each word becomes the one in the list with the lowest **keys − habit**. A
tie goes to the earlier word in the list.

- **Keys** is the cheapest way to turn what was typed into that word. Changing a letter to a key that
  touches it costs 2. Any other change, or adding or dropping a letter, costs 4.
- **Habit** is the strongest pull of any remembered pair that ends in that word, or else 0.

| A pair that was | when the corrected word before is the pair's first | anywhere else |
|-|-|-|
| taught | 11 | 5 |
| overheard in an earlier corrected message | 3 | 1 |

Both teams share the memory, which holds the last 40 pairs, so your lessons lie in wait for you too.
A lesson that's taught after the message was sent only affects later rounds.

## When the server is held up

The host's machine may stall, or the server may be busy, and it can't tell when a line that's waiting
arrived. **Moves that were waiting together count in the order that it reads them,** which may not be
the order in which they were typed. There are two exceptions:

- **Before time is called,** the lines that the writer or guesser has waiting are run, and a move among
  them counts.
- **Before a lesson is taught or taken back,** the lines that the writer has waiting are run. If the
  apology is among them, the lesson or take-back is too late for it, even if it was typed first.

So that nobody can hold up the table, **the limit is 200 lines,** counting the move itself, or as many
as can be read in 50 ms if that's more. And a player who has stopped reading the replies is waited for
only a quarter of a second. After that, time is called, or the lesson or take-back goes ahead. An
apology that may have been waiting by then is refused, and the writer can send it again.

A wait of up to 50 ms is a near tie, which may go either way.

## What's proved

The proofs cover the game's rules, from when a command has been read to when its replies are queued
for each player. They don't cover the network, how long a reply takes, or what a crash does.

- **Corrections.** Exactly a third of a message's words, rounded up, slip by one letter to a
  neighboring key. Each word then becomes the best in the host's list by the mix above, using the
  memory from before the round and the lessons so far.
- **A sent message is final.** Once the game has taken it, nothing changes it, or which lessons count
  as having come before it.
- **The card and the original are secret.** Nothing that's sent to anyone but the writer depends on
  them, apart from the corrected words. That goes for refusals, notices, `look` and `habits` too.
- **The choices are hidden.** Nothing that's sent to the writer's team depends on a part's choices
  until it's peeked at, apart from the writer's card and the corrected words. That includes whoever
  joins the team.
- **Questions are private.** A `lookup`, `look`, `who`, `habits`, `rules` or `help` leaves the game as
  it was, and nobody but whoever asked is sent anything for it.
- **Secrets come out only as the round ends.** That's when a guess is accepted, the guesser leaves,
  the writer leaves before sending, or the time for writing or guessing is up.
- **Who may do what.** Only opponents can teach, and a round holds at most three lessons. It takes one
  message, from its writer, and one guess, from the writer's partner. Neither of them can change sides
  during it. A lesson or message that the rules allow is always accepted, except for an apology that
  may have arrived before a lesson or take-back that has been accepted. That one is always refused.
- **Taking back a lesson.** Any opponent can take back one of the round's lessons, unless the team has
  already done so three times, or the message was sent after that lesson. Nobody else can, and no
  other command takes a lesson away. Only the latest lesson of that pair goes, and no correction,
  explanation or memory can then use it. The other lessons keep their order, and the clock runs on.
  The writer's team gets the same notice and the same `look`, whichever pair it was.
- **Peeking.** The guesser can peek at any part that's still blind, once the message has come. Nobody
  else can, and no other command counts as a peek. Only the parts that are named count as peeked at,
  and the clock runs on. Each round starts with both parts blind.
- **Guessing.** Once the message has come, the guesser's guess is always accepted, unless a word for a
  part that was peeked at isn't among its blank's choices. Then it's always refused.
- **Refusals.** A refused `teach`, `unteach`, `send`, `peek` or `guess` leaves the game as it was.
- **Misses.** A round that ends by the clock is one miss for whoever should have written or guessed,
  and none for anyone else. No command is a miss. Nobody is dismissed as away with fewer than two.
- **Scoring.** A part with both of its words right is worth 2 points, or 1 if it was peeked at, for
  the writer's team alone. There are no points for a wrong part or without a guess, and the score
  stands until a new match begins or the table empties. The line that ends a match names the team
  with more points.
- **The memory** changes only when a round ends, or when the table empties. A round adds the lessons
  that weren't taken back, even late ones, and then each two words in a row of the corrected message.
  The last 40 pairs stay.
- **The explanation** gives a true reason for each replaced word, and the costs and the pair behind
  that reason are right. If the word that was meant is in the list, the reason names habit exactly
  when habit favored the word that replaced it. "Too late for this message" marks exactly the lessons
  that came after the message, both in a lesson's notice and in the explanation.

**The proofs of secrecy don't cover a secret that a player types into another move,** as when an
opponent teaches one of the choices. Nor does the server police names or second connections, or hide
the time that a correction takes, which is longer for words that are far from the list.

These are only tested:

- **Connections.** That each one acts as its own player, and gets only that player's replies. Also
  reading commands and word lists, and players who race, flood or stop reading.
- **The secrecy of lessons.** That the writer's team can't tell which pairs were taught, or work out
  from the rest of a round which were taken back, and that nobody else hears of a refused `unteach`.
- **Which move came first.** That waiting lines are run before a lesson, a take-back or the end of the
  time, and the limits on that. Also working out the times between which a command can have arrived.
- **The clock and the turns.** That each phase gets its time and ends when that's up, whose turn it
  is, and when a match is over.
- **Being away.** That typing clears a player's misses, and that one who is away is told goodbye and
  leaves.
- **The deal.** That it can't be predicted from earlier deals, that every card is equally likely, and
  that the order of a blank's choices says nothing about the card.
- **The keyboard.** The table of which keys touch.
- **The wording.** How the corrected words, choices, notices, costs, verdict and score are printed,
  the answers to questions, the words and order of refusals, and putting the explanation together and
  announcing it.

The limits on a word, a name, an apology and the options are checked at run time, as they're read.

test/match.py also plays the built server, and checks its corrections against a separate model. On
the largest and slowest kinds of word list, a message takes 2 to 3 s, and the table waits for it.
test/held_up.py pauses and floods the built server, and checks which moves still count.
