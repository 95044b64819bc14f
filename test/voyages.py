#!/usr/bin/env python3
"""Plays many voyages at once against the built server, with random legal and illegal moves, and
audits the decrees and the secrets from the printed text alone. The argument is the number of
boats."""
import asyncio
import random
import re
import resource
import sys

from server import PORT, running_server

BOATS = int(sys.argv[1]) if len(sys.argv) > 1 else 40
NAMES = ["Ann", "Bob", "Cat", "Dan", "Eve"]
RANKS = ["bylaw", "act", "charter"]
SEATS = {
    "everyone": "12345",
    "the citizen in the bow": "1",
    "the citizen amidships": "3",
    "the citizen in the stern": "5",
    "anyone in the front two seats": "12",
    "anyone in the back three seats": "345",
    "anyone in an odd seat": "135",
    "anyone in an even seat": "24",
}
AMBITIONS = "Athlete|Martyr|Angler|Tenor|Dreamer|Glutton|Barrister|Tyrant"
audited = {"decrees": 0, "overrulings": 0, "short rations": 0, "swaps": 0, "repeals": 0}
audited |= {"amendments": 0, "amended laws": 0, "volunteers": 0, "choices set aside": 0}
audited |= {"choices taken back": 0}


def audit_citizen(section):
    duties = set(re.findall(r"^  ([A-Z]+) ", section, re.M))
    assert len(duties) <= 1 or duties in ({"ROW", "SING"}, {"BAIL", "SING"}), section
    assert not duties & {d.upper() for d in re.findall(r"^  may not (\w+)", section, re.M)}, section

    standing = dict(re.findall(r"^  (?!overruled).*?#(\d+) (\w+):", section, re.M))
    rulings = re.findall(r"overruled +#(\d+) (\w+): .*\n +beaten by #(\d+), (.*)", section)
    assert len(rulings) == section.count("overruled"), section
    for loser, rank, winner, reason in rulings:
        lead = RANKS.index(standing[winner]) - RANKS.index(rank)
        if "higher rank" in reason:
            assert lead > 0, section
        elif "narrower" in reason:
            fewer, more = map(int, re.findall(r"\d", reason))
            assert lead == 0 and fewer < more, section
        else:
            assert lead == 0 and int(winner) > int(loser), section

    audited["overrulings"] += len(rulings)
    audited["short rations"] += section.count("cut short")
    return sum(map(int, re.findall(r"^  (\d+) biscuits? ", section, re.M)))


def audit_amendments(day):
    """Returns the bill's wording, as the day's carried amendments left it."""
    proposer, wording = re.search(r"^(\w+) moves that (.*)\.$", day, re.M).groups()
    moved = re.findall(r"^Amendment (\d+): (\w+) would make it: (.*)\.$", day, re.M)
    counts = re.findall(r"^Amendment (\d+) is (\w+).*\n.* The bill is \w+ that (.*)\.$", day, re.M)
    movers = [mover for _, mover, _ in moved]
    assert len({proposer, *movers}) == 1 + len(movers) and len(set(movers) - set(NAMES)) <= 1, day
    assert [each[0] for each in moved] == [each[0] for each in counts], day
    for (_, _, proposed), (_, verdict, standing) in zip(moved, counts):
        assert proposed != wording, day
        wording = proposed if verdict == "CARRIED" else wording
        assert standing == wording, day

    audited["amendments"] += len(moved)
    return wording


def amend(book, day):
    """Follows the day's vote. The book has each law's words, by its number."""
    wording = audit_amendments(day) if " moves that " in day else None
    if passed := re.search(r"^CARRIED, .* It becomes \w+ #(\d+)", day, re.M):
        book[passed[1]] = wording
        audited["amended laws"] += " is CARRIED" in day
    if repealed := re.search(r"^CARRIED, .* Law #(\d+) goes overboard", day, re.M):
        del book[repealed[1]]
        audited["repeals"] += 1


def audit_citations(book, seat, section):
    """Only laws in the book are cited, and one that goes by seats is cited for just those seats."""
    cited = set(re.findall(r"#(\d+)", section))
    assert cited <= book.keys(), (book, section)
    for number, words in re.findall(r"#(\d+) \w+: (.*?)(?: \(and .*)?$", section, re.M):
        assert words == book[number], (book, section)

    for number, words in book.items():
        who = re.split(r" (?:must|may not|gets|has no|votes|holds) ", words)[0]
        if who in SEATS:
            assert (number in cited) == (seat in SEATS[who]), (number, words, section)


def audit_volunteers(day, decree):
    """The decree has each citizen's last choice of that day, or the first law in its way."""
    choices = dict(re.findall(r"^(\w+) (?:volunteers to (\w+)|no longer volunteers)\.$", day, re.M))
    assert choices.keys() <= set(NAMES), day
    audited["choices taken back"] += day.count(" no longer volunteers.")
    for name, section in re.findall(r"^(\w+), in seat \d\n((?:  .*\n)+)", decree, re.M):
        choice = choices.get(name, "")
        by_law = set(re.findall(r"^  ([A-Z]+) +#", section, re.M))
        has_time = by_law <= (set() if choice == "fish" else {"SING"})
        is_done = bool(choice) and has_time and f"\n  may not {choice} " not in f"\n{section}"
        given = re.findall(r"^  ([A-Z]+) +volunteered$", section, re.M)
        assert given == [choice.upper()] * is_done, day
        assert ("no duty" in section) == (not by_law and not given), day
        is_set_aside = bool(choice) and not is_done and choice.upper() not in by_law
        assert section.count("set aside") == is_set_aside, day
        if is_set_aside:
            rivals = "ROW|BAIL|FISH|NAP" + ("|SING" if choice == "fish" else "")
            cited = re.findall(rf"^  (?:{rivals}|may not {choice}) .*", section, re.M)
            first = min(map(int, re.findall(r"#(\d+)", "".join(cited))))
            reason = f"  set aside     volunteered to {choice}, but #{first} is in the way\n"
            assert section.endswith(reason), day

        audited["volunteers"] += is_done
        audited["choices set aside"] += is_set_aside


def audit_glory(transcript):
    """An ambition for work pays for just the days on which a law required it."""
    wages = {"Athlete": ("ROW", 2), "Martyr": ("BAIL", 2), "Angler": ("FISH", 3)}
    for name, title, glory in re.findall(rf"^  (\w+) +({'|'.join(wages)}) +(\d+)", transcript, re.M):
        duty, wage = wages[title]
        days = re.findall(rf"^{name}, in seat \d\n(?:  .*\n)*?  {duty} +#", transcript, re.M)
        assert int(glory) == wage * len(days), transcript


def audit_secrets(name, transcript):
    """Until the finale, a player is told of one ticket and one ambition, which is their own."""
    voyage, finale = transcript.rsplit("\n=== ", 1)
    own = re.search(rf"^  {name} +({AMBITIONS}) ", finale, re.M)[1]
    assert set(re.findall(AMBITIONS, voyage)) == {own}, voyage
    assert len(re.findall(r"[0-9a-f]{32}", transcript)) == 1, transcript
    assert voyage.count("YOUR CARDS") == voyage.count("> Your turn"), voyage


def audit(transcript):
    numbers = re.findall(r"^Amendment (\d+):", transcript, re.M)
    assert numbers == [str(at + 1) for at in range(len(numbers))], numbers
    expected_tin = 40
    book = dict(re.findall(r"^  #(\d+) \w+: (.*)", transcript.split("=== DAY ")[0], re.M))
    for day in transcript.split("=== DAY ")[1:]:
        tin = int(re.search(r"The tin holds (\w+)", day)[1].replace("no", "0"))
        assert tin == expected_tin, day
        decree = day[day.index("--- DECREE"):day.index("In all:")]
        assert re.findall(r", in seat (\d)\n", decree) == list("12345"), decree
        sections = decree.split(", in seat ")[1:]
        amend(book, day)
        for section in sections:
            audit_citations(book, section[0], section)

        audit_volunteers(day, decree)
        served = sum(map(audit_citizen, sections))
        assert served <= tin, day
        expected_tin = tin - served + int(re.search(r"In all: .* (\d+) netted", day)[1])
        audited["decrees"] += 1
        audited["swaps"] += day.count(" accepts offer ")


def reply(line, rng, choices_today):
    if line.startswith("> Your turn"):
        place = rng.choice(["", "", "1", "2"])
        motion = f"propose {place} {rng.randint(3, 6)} {rng.randint(7, 14)}"
        return [f"repeal {rng.randint(1, 30)}", motion, "pass"]
    if line.startswith("> Vote"):
        aye, nay, abstain = line.split('"')[1::2]
        return [rng.choice([aye, aye, aye, nay, abstain])]
    if line.startswith("> You can spend a card") and rng.random() < 0.3:
        card = rng.randint(1, 14)
        return [f"try amend {card}", f"amend {card}"]
    if line.startswith('> "accept') and rng.random() < 0.5:
        return ["volunteer fish", line.split('"')[1]]  # The new seat's laws may be in its way.
    # A change of mind prompts everyone again, so with no limit the players would never settle.
    if line.startswith("> You're free to") and choices_today < 3 and rng.random() < 0.5:
        choice = rng.choice(["row", "bail", "fish", "none"])
        return [f"volunteer {choice}", f"offer {rng.choice(NAMES)}"]
    if line.startswith("> Bargain"):
        extra = [f"offer {rng.choice(NAMES)} {rng.randint(0, 2)}", "eat", "laws", "say " + "x" * 390]
        return [each for each in extra if rng.random() < 0.15] + ["ready"]
    return []


async def play(boat, place, people):
    rng = random.Random(boat * 5 + place)
    reader, writer = await asyncio.open_connection("127.0.0.1", PORT)
    writer.write(f"join boat{boat} {NAMES[place]}\n".encode())
    heard, choices_today = [], 0
    while not heard or "another republic" not in heard[-1]:
        line = (await reader.readline()).decode()
        assert line, "the connection ended:\n" + "".join(heard[-30:])
        heard.append(line)
        is_all_aboard = "Aboard: " in line and line.count(",") == people - 1
        moves = ["start"] if is_all_aboard and place == 0 else reply(line, rng, choices_today)
        choices_today = 0 if line.startswith("=== DAY") else choices_today
        choices_today += any(move.startswith("volunteer") for move in moves)
        writer.write("".join(move + "\n" for move in moves).encode())

    writer.close()
    audit("".join(heard))
    audit_glory("".join(heard))
    audit_secrets(NAMES[place], "".join(heard))


async def play_all():
    crews = [(boat, 1 + boat % 5) for boat in range(BOATS)]
    players = [play(boat, place, people) for boat, people in crews for place in range(people)]
    await asyncio.wait_for(asyncio.gather(*players), 300)


_, most_files = resource.getrlimit(resource.RLIMIT_NOFILE)
resource.setrlimit(resource.RLIMIT_NOFILE, (most_files, most_files))
with running_server():
    asyncio.run(play_all())

assert all(audited.values()), audited
print(audited)
