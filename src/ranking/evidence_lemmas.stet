// Carries what's proved of numbered bands over to the players' ids.
part of evidence

// Someone who has no result is joined to nobody else.
proof fn is_alone(club: Evidence, player: Str) {
  require not club.players.has(player)
  claim every id: Text {
    if are_joined(club.results, player, id) { id == player }
  }

  prove splits_no_evens(club.results, [Text(player)])
}

// A chain joins a player to everyone who has their band's number.
proof fn band_is_joined(club: Evidence, band_of: [Size], own: Size) {
  require own < club.players.size and band_of.size == club.players.size
  require every other: List<Size> {
    if club.network.keeps_evens_together(other) { only_joins_as(band_of, other) }
  }

  claim every at, id in club.players {
    if band_of[at] == band_of[own] { are_joined(club.results, club.players[own], id) }
  }

  prove every group: List<Text> {
    if splits_no_evens(club.results, group) {
      every at, id in club.players {
        if band_of[at] == band_of[own] { group.has(id) == group.has(club.players[own]) }
      }
    }
  } by {
    spec sides = club.players.map(id => if group.has(id) { Size(1) } else { Size(0) })
    prove club.network.keeps_evens_together(sides)
    prove only_joins_as(band_of, sides)
  }
}

// No chain leads out of a band.
proof fn band_is_whole(club: Evidence, band_of: [Size], own: Size) {
  require own < club.players.size and club.network.keeps_evens_together(band_of)
  claim every id: Text {
    if are_joined(club.results, club.players[own], id) {
      club.players.find(id) is some(at) and band_of[at] == band_of[own]
    }
  }

  spec band =
    club.players.filter(id => club.players.find(id) is some(at) and band_of[at] == band_of[own])

  prove splits_no_evens(club.results, band)
}
