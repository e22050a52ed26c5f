# What I Meant to Say

A team word game where you type an apology through an autocorrect that your opponents have been
teaching bad habits. It's a TCP server, which players reach with a line-by-line client such as `nc`.

## Playing

    stet build
    tmp/main --listen 127.0.0.1:9000

Then 4 to 12 players each run `nc 127.0.0.1 9000`, give a name, and one types `start`. To let other
machines in, listen on `0.0.0.0:9000`. There's one table and no sign-in, so it's for a network of
friends, and nothing is saved.

| Option | Default | |
|-|-|-|
| `--words FILE` | 2,500 everyday words | The word list, up to 4 MB, one word to a line. Put common words first. |
| `--turns N` | 4 | How many messages each team sends in a match |
| `--clock TIME` | 90s | How long teaching, writing and guessing may each take |

In each round, the writer is secretly dealt a card, with an offense and a remedy. The opponents see
the choices for each blank, in a random order:

    I [stashed washed smashed mashed] your [rat car cat hat].
    I will [fake take make bake] you a [cave lake cake cape].

The writer's team sees only the blanks, so the writer has to get the words themselves across:

    I ____ your ____.
    I will ____ you a ____.

1. The opponents teach up to three pairs of words, as in `teach your hat`, or `pass`.
   `unteach your hat` takes one back.
2. The writer has ten words: `send Sorry I washed your cat. Will bake you a cake!`
3. The partner reads the mangled result. They may `peek offense`, `peek remedy`, or `peek` at both,
   which shows their team those choices.
4. The partner tries `guess washed hat bake cake`. A part is right if both of its words are the
   card's. **That's worth 2 points if it was guessed blind, and 1 if it was peeked at.**
5. Everyone sees the choices, the card, the original, and why each word was replaced:

       cat -> hat: force of habit.
           hat costs -7: keys 4 - habit 11 (bo taught "your hat")
           cat costs 0: keys 0 - habit 0

Anyone on the teaching team can `unteach` one of the round's lessons, whoever taught it, and the team
can do that three times a round. It's then as if that lesson had never been taught, and they have it
to spend again. The clock runs on, and the writer's team isn't told which pair it was. **Once the
apology is sent, the lessons that came before it have to stay,** since it's been corrected by them.

Running out of time to write or to guess is a miss. A player who misses twice, and types nothing in
between, loses their seat. They may join again as a newcomer.

`help` lists the other commands, and `rules` prints the mix below.

## The published mix

One word in three, rounded up, has one letter slipped to a key that touches it on a QWERTY keyboard.
Then, from left to right, each word becomes the one in the list with the lowest **keys − habit**. A
tie goes to the earlier word in the list.

- **Keys** is the cheapest way to turn what was typed into that word. Changing a letter to a key that
  touches it costs 2. Any other change, or adding or dropping a letter, costs 4.
- **Habit** is the strongest pull of any remembered pair that ends in that word, or else 0.

| A pair that was | when the corrected word before is the pair's first | anywhere else |
|-|-|-|
| taught | 11 | 5 |
| overheard in an earlier corrected message | 3 | 1 |

Both teams share the memory, which holds the last 40 pairs, so your lessons lie in wait for you too.
A lesson that's taught after the message was sent only affects later rounds.

**If a lesson is taught or taken back while the server is behind in reading the writer's lines, an
apology among those lines is refused,** and the writer can send it again. That happens to someone who
sends a flood of commands, or stops reading the replies. A wait of up to 50 ms is a near tie, which
goes to whichever line is read first.

## What's proved

These are proved for every call that returns. The proofs begin once a command has been parsed, and
stop short of the sockets.

- **Corrections.** Each word of a sent message is the best in the host's list by the mix above, given
  the memory from before the round and the lessons so far. Before that, exactly a third of the words,
  rounded up, slip by one letter to a neighboring key.
- **A sent message is final.** Once the game has taken it, and while its round lasts, nothing changes
  it, or which lessons count as having come before it.
- **Secrecy.** Take two tables that differ only in the card, and in what the writer typed to get the
  same corrected words. Everyone but the writer is sent the same bytes at both, whatever anyone does:
  replies, refusals, notices, `look` and `habits` alike. src/secrecy.stet proves that for one step of
  each kind, and that the tables still differ only in that way afterward.
- **Hidden choices.** In the same way, the writer's team is sent the same bytes at two tables whose
  choices differ too, for any part that hasn't been peeked at. That includes whoever joins the team,
  and the writer, if the card is the same at both.
- **When the secrets come out.** Both of those hold until a guess is accepted, the guesser leaves,
  the writer leaves before sending, or the time for writing or guessing is up. The game never hands
  out the original without closing the round.
- **Peeking.** A peek is accepted exactly when it's from the guesser, after the message, and names a
  part that hasn't been peeked at. It marks just the parts that it names, and leaves the deadline as
  it was. A refused one leaves the game as it was, and no other command counts as a peek. Each round
  starts with nothing peeked at.
- **Guessing.** Once the message has come, the guesser's guess is refused exactly when a word for a
  part that was peeked at isn't among its blank's choices.
- **Who may do what.** A round takes lessons only from opponents, and holds at most three. It takes
  one message, from its writer, and one guess, from the writer's teammate. Neither of them can change
  sides during it. A lesson, message or guess that the rules allow is always accepted, except for
  a message that may have been waiting since before the last lesson or take-back, which never is.
- **Taking back a lesson.** An `unteach` is accepted exactly when it's from an opponent, the team has
  taken back fewer than three in this round, and the pair is among the round's lessons, with its
  latest not before a message that's been sent. It removes just that latest one, keeps the others in
  order, and leaves the phase and the deadline as they were. The game keeps nothing of that lesson, so
  no correction, explanation or memory can use it. A refused one leaves the game as it was, and no
  other command takes a lesson away. The writer's team is sent the same notice whichever pair is
  taken back, and has the same view of the round afterward.
- **Misses.** When time runs out, that's one miss for whoever should have written or guessed, and
  none for anyone else. No command is a miss. Nobody is dismissed as away with fewer than two.
  Noticing that a player has typed, which clears them, is only tested.
- **Scoring.** A part with both of its words right is worth 2 points, or 1 if it was peeked at, for
  the writer's team alone. There are no points for a wrong part or without a guess, and the score
  stands until a new match begins or the table empties. The line that ends a match names the team
  with more points.
- **The memory** changes only when a round ends, or when the table empties. A round adds the lessons
  that weren't taken back, even late ones, and then each two words in a row of the corrected message.
  The last 40 pairs stay.
- **The explanation** has a line for each replaced word, and the reason that it gives in words is
  true. So are the costs and the pair that are recorded for it. For a word that's in the list, the
  reason names habit exactly when habit favored the word that replaced it. "Too late for this
  message" marks exactly the lessons that came after the message, both in a lesson's notice and in
  the explanation.

The secrecy proof says nothing about how long a reply takes, about panics, or about predicting the
deal. It stops at each player's queue.

These are only tested:

- That each connection acts as its own player, and is sent its own queue. One test plays a round over
  the simulated network twice, with different cards and originals, and compares each byte that the
  other players get. Others do that for the writer's team, with different choices.
- That the writer's team can't tell which pairs were taught, or work out from the rest of a round
  which were taken back. That's tested in the same way.
- The words and the order of `unteach`'s refusals, that nobody else hears of them, and the wording of
  a take-back's notice.
- That no later move overtakes the lesson, message or guess of a player who reads normally.
- Knowing how long a message has waited and when the last lesson or take-back came, and so that
  neither ever changes a message that had already arrived.
- That a player who is away is told goodbye and leaves, and that one who has typed doesn't.
- The table of which keys touch, and the dealing of boards and cards, each time from a fresh seed,
  with every card equally likely, and every order of a blank's choices too, whatever the card is.
- Printing the choices for those who may see them, a peek's notice, and the verdict's words.
- Joining the explanation's lines, and announcing a lesson or a round that ends without a guess.
- The rest of the wording, including how the corrected words, the costs and the score are printed.
- Reading commands and word lists, taking turns, setting each phase's deadline, and players who race,
  flood or stop reading.

The limits on a word, a name, an apology and the options are checked at run time, as they're read.

test/match.py also plays the built server, and checks its corrections against a separate model. On
the largest and slowest kinds of word list, a message takes 2 to 3 s, and the table waits for it.
