// Who is at the table, and on which team.

pub const max_players = 12
pub const max_name_size = 16

// Stands for one connection, and is never used again. Secrets go by id and not by name, since
// anyone may take a name once its owner has left.
pub type PlayerId = distinct Int

// Everyone sees a name, so it's only letters, and can't pass for one of the server's own lines.
pub type Name = Text where 1 <= it.size <= max_name_size and it.bytes.all(byte => byte.is_letter())

pub table Team | title: Str {
  red          | "Red"
  blue         | "Blue"
}

pub fn Team.other(self) -> Team {
  if self is :red { :blue } else { :red }
}

pub data Player { id: PlayerId, name: Name, team: Team }

pub type JoinRefusal = name_taken | table_full

pub type Roster { pub readonly players: List<Player> = [], next_id: Int = 0 }
  claim every player in @players { Int(player.id) < @next_id }
  claim are_distinct(@players)

// Whether no two of these players share an id.
pub spec fn are_distinct(players: [Player]) -> Bool {
  every i in 0..players.size {
    every j in 0..i { players[j].id != players[i].id }
  }
}

// Whether this id has been given out, so that no newcomer can get it.
pub spec fn Roster.has_seated(self, id: PlayerId) -> Bool { Int(id) < @next_id }

pub fn Roster.new() -> Roster { Roster {} }

pub fn Roster.ids(self) -> List<PlayerId> { @players.map(player => player.id) }

pub fn Roster.members(self, team: Team) -> List<Player> {
  claim every player in result { player.team == team and @players.has(player) }
  claim are_distinct(result)

  @players.filter(player => player.team == team)
}

// Seats a newcomer on the smaller team.
pub fn Roster.join(edit self, name: Name) -> Player {
  if @players.size >= max_players { fail JoinRefusal.table_full }
  if @players.any(player => player.name.equals_no_case_ascii(name)) { fail JoinRefusal.name_taken }

  team: Team = if @members(:blue).size < @members(:red).size { :blue } else { :red }
  player = Player { id: PlayerId(@next_id), name, team }
  @next_id += 1
  @players.push(player)
  player
}

pub fn Roster.switch_team(edit self, id: PlayerId) {
  for edit player in @players {
    if player.id == id { player.team = player.team.other() }
  }
}

pub fn Roster.leave(edit self, id: PlayerId) { @players.retain(player => player.id != id) }

pub fn Roster.at(self, id: PlayerId) -> Player {
  claim result.id == id and @players.has(result)

  @players.first_where(player => player.id == id) else panic("a connected player has a seat")
}
