// The texts that teach the game.

pub const welcome: Str = """
  REPUBLIC OF THE ROWBOAT
  Five castaways, one leak, and the rule of law.
  Type "join BOAT NAME" to climb in. Friends who name the same boat sail together.

  """

pub const help: Str = """
  join BOAT NAME      climb into a boat
  say WORDS           talk to the boat
  help, quit

  """
