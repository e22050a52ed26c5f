// What I Meant to Say: a team word game, played over TCP with a line-by-line client.

import cli
import io
import net
import rate_limit { Limiter }
import tasks
import server/config
import server/listener
import ./deck
import ./game { Turns }
import ./hall { Shared, TimeLimit }
import ./move_order { WaitList, Waits }
import ./talk { JoinQueue }
import ./word_list { WordList }

// Room for some 400,000 English words. Each typed word is compared with them all.
const max_list_size = 4 << 20

// Hosts a game of What I Meant to Say.
data Options is cli.Cli {
  listen: net.Address,     // where players connect
  words: cli.File?,        // the word list, in place of the built-in one
  turns: Turns = 4,        // how many messages each team sends in a match
  clock: TimeLimit = 90s,  // how long teaching, writing and guessing may each take
}

// The exit code is 2 for a bad option, and 1 for any other failure.
fn main() {
  Options { listen: address, words, turns, clock } = cli.read<Options>("meant")
  list = load_words(words)
  with Shared = hall.new(turns, clock),
      Waits = WaitList.new(),
      JoinQueue = Limiter.new(talk.join_pace) {
    has_listened = listener.serve(
      address.host,
      address.port,
      talk.options,
      port => Console.line("listening on {address.line_with_port(port)}"),
      connection => talk.handle_connection(edit connection, list),
      talk.send_goodbye,
      background: hall.keep_time,
    )
    if not has_listened { tasks.quit(1) }
  }
}

fn load_words(file: cli.File?) -> WordList {
  text = match file {
    some(given) => io.read(given.path(), max_list_size).utf8_lossy()
    none => word_list.built_in.utf8_lossy()
  }

  parsed = word_list.parse(text) else fail config.exit_error(2, "the word list has no words")
  Log.line("the word list has {parsed.list.words.size} words, and {parsed.skipped} were skipped")

  missing = deck.all_words().count(word => not parsed.list.has(word))
  if missing > 0 {
    Log.line("{missing} words on the cards aren't in the list, so they can't get through")
  }

  parsed.list
}
