// The texts that teach the game.

pub const welcome: Str = """
  REPUBLIC OF THE ROWBOAT
  Five castaways, one leak, and the rule of law.
  Type "join BOAT NAME" to climb in. Friends who name the same boat sail together.
  Type "rules" to learn the game, or "help" for the commands.

  """

pub const help: Str = """
  join BOAT NAME         climb into a boat
  rejoin BOAT TICKET     get your place back, after losing the connection
  start                  set sail, with bots in any empty seats
  boat, laws, hand       see the boat, the law book, or your cards and ambition
  try CARDS              see what a law would do, as in: try 1 3 7
  propose CARDS          on your turn, move a law
  repeal LAW, pass       or move to strike one out, or do nothing
  aye, nay, abstain      vote
  amend CARD             spend a card to reword someone else's bill, once a day
  try amend CARD         see what that would do, and spend nothing
  aye N, nay N           vote on amendment N
  abstain N              or abstain on it
  offer NAME [BISCUITS]  offer to swap seats, and to pay from your pocket
  accept N, decline N    answer an offer
  withdraw N             take back your own
  eat                    eat a biscuit from your pocket
  volunteer DUTY         row, bail or fish tonight, if you have no duty
  volunteer none         take that back
  ready                  finish bargaining
  say WORDS              talk to the boat
  rules, help, quit

  """

pub const rules: Str = """
  THE VOYAGE. Row 50 miles in 15 days, before 15 buckets of water sink you. The
  leak keeps growing. If you land, the best score wins: the glory from your secret
  ambition, plus the biscuits in your pocket, less your hunger. If not, nobody does.

  A DAY. One citizen moves a law, and all vote. Then anyone may bargain for seats.
  Then the decree applies the laws, and everyone does as it says.

  DUTIES. A rower makes 2 miles, or 3 if anyone sings. A bailer throws out 3
  buckets. A fisher nets 4 biscuits for tomorrow's tin. You can sing while you row
  or bail, but no other duties go together.

  VOLUNTEERS. If you have no duty tonight, then during the bargaining you may type
  "volunteer row", "volunteer bail" or "volunteer fish", unless a law forbids you
  that duty. Choose again to change it, or take it back with "volunteer none".
  Either of those undoes everyone's "ready", but the clock runs on.

  The work does as much as under a law, and makes you as hungry. Rowing counts for
  "anyone who rowed yesterday". But it earns no glory, and it's for that night
  alone. If a swap or a snack puts a law in its way, the law comes first.

  BISCUITS. Rowing or bailing adds 2 hunger, a nap none, and any other day 1. You
  eat your ration, one biscuit for each hunger, and pocket the rest. At 6 hunger
  you're faint, and manage only 1 mile, bucket or biscuit. When the tin runs short,
  the strongest law is served first, then the hungriest citizen, then the bow.

  WHOM A LAW COVERS. Seat 1 is the bow, and "behind" is the next seat toward the
  stern. A tie for hungriest, richest and the like goes to the seat nearest the bow.

  CONFLICTS. When two laws ask the impossible of you, the higher rank wins, then
  the law that covers fewer citizens today, then the newer one.

  VOTES. A motion needs more ayes than nays, and no nay from a holder of a veto. A
  show of hands breaks a tie. Five hands make a charter, four an act, and fewer a
  bylaw. A repeal needs its law's rank. Everyone has one hand, even with no vote.
  A law about votes only counts from the vote after its own.

  AMENDMENTS. During the vote on a bill, anyone but its proposer may amend it with
  one card, once a day, even after voting. The card replaces the bill's card of its
  kind, or adds a WHERE. It's spent, win or lose, and you must keep a WHO and a
  WHAT. You get a new hand after your own day. A repeal can't be amended.

  The amendment is decided first, by "aye N", "nay N" or "abstain N". Its mover
  starts as aye, and it's counted as a bill is. If it's carried, the old wording is
  gone, and everyone votes afresh, the proposer too. If not, the ballots on the
  bill stand. Either way, the bill can be amended again, and only its final vote
  sets its rank. Each of these votes has a full clock, and the silent abstain.

  """
