"""Plays whole games at many tables of the built server at once, over real sockets.

When a game ends, everything that each player was told is checked against the habits that were
revealed. The arithmetic here is written from the habits' descriptions, apart from the server's.
"""
import asyncio
import math
import random
import re

from sockets import join

TABLES = 60  # They have one to six players each.
LOOKS_BACK = 40
RELATIVES = ["Ada", "Bert", "Cora", "Doug", "Edie"]
HABITS = {
    "doubles it": lambda n, last: 2 * n,
    "adds half as much again, rounding up": lambda n, last: math.ceil(1.5 * n),
    "adds 5": lambda n, last: n + 5,
    "adds a foot, which is 12": lambda n, last: n + 12,
    "adds its last digit, so 17 becomes 24": lambda n, last: n + int(str(n)[-1]),
    "adds 10 if it's odd": lambda n, last: n + 10 if n % 2 else n,
    "rounds up to a multiple of 10": lambda n, last: math.ceil(n / 10) * 10,
    "rounds up to whole feet, a multiple of 12": lambda n, last: math.ceil(n / 12) * 12,
    "makes it at least two feet, which is 24": lambda n, last: max(n, 24),
    "makes it at least 1 more than the last fish mentioned": lambda n, last: max(n, last + 1),
}
WORDS = dict(zip(HABITS, "double half five foot digit odd tens dozens minimum top".split()))
TALE = r" > (.+) > (\d+) \(last fish: (\d+)\)"


async def play(table, name, table_size, guesses):
    """Plays one game at random. Returns all that was heard, the tellings asked for and the bid.

    Each hunch's word goes in the table's `guesses`, by player and relative.
    """
    reader, writer = await join(table, name, line_end="\r\n")
    heard, tellings, bid = "", [], random.randint(1, 65)
    unguessed = random.sample(RELATIVES, 5 if table_size == 6 else random.randint(0, 5))

    def make_hunches(count):
        for relative in unguessed[:count]:
            # With few words to choose from, players are often right about the same relative.
            guesses[name, relative] = random.choice(["double", "top"])
            writer.write(f"hunch {relative} {guesses[name, relative]}\n".encode())
        del unguessed[:count]

    while not ("=== Scores ===" in heard and heard.endswith("type: start\n")):
        line = (await reader.readline()).decode()
        assert line and not line.startswith("!"), heard + line
        heard += line
        if "At the table: " in line and line.count(",") == table_size:  # The last to come starts.
            writer.write(b"start\n")
        elif line.startswith(">> Your turn"):
            make_hunches(random.randint(0, 2))
            voice, caught = random.choice(["whisper", "share"]), random.randint(1, 60)
            chain = random.sample(RELATIVES, random.randint(2, 5))
            tellings.append((voice, caught, chain))
            writer.write(f"{voice} {caught} {' '.join(chain)}\n".encode())
        elif line.startswith(">> What did he really catch"):
            make_hunches(5)
            writer.write(f"bid {bid}\n".encode())
    # Together these replies are more than an outbox holds. By now, others may be leaving the table.
    writer.write(b"notes\n" * LOOKS_BACK + b"quit\n")
    check_last_notes(heard, (await reader.read()).decode())
    writer.close()
    return heard, tellings, bid


def check_last_notes(heard, replies):
    """Checks that each reply is the game as it was heard, without its opening or its prompts."""
    cast, game = re.search(r"reunion begins ===\n(.*)Players: .*-inch bass.\n(.*)When everyone", heard, re.S).groups()
    clues = re.sub(r"(?m)^(>> .*\n(   .*\n)+|It's \w+'s turn.\n)", "", game)
    notes = f"=== Your notes on the last game ===\n{cast}{clues}"
    assert re.sub(r"\w+ has gone home.\n", "", replies) == notes * LOOKS_BACK + "Goodbye, and tight lines.\n", replies


def check_hunches(name, heard, habits, guesses):
    """Checks the ending's list of hunches, and returns the points for each of this player's."""
    lines, own, paid_first, made = [], [], set(), []
    for match in re.finditer(r"Your hunch: (\w+) (.+)\.|(\w+) has a hunch about (\w+)\.", heard):
        who, relative = match[3] or name, match[1] or match[4]
        word = guesses[who, relative]
        assert who != name or WORDS[match[2]] == word, heard
        if word != WORDS[habits[relative]]:
            merit, points = "wrong", -2
        elif relative in paid_first or match.start() > heard.index("=== Grandfather's fish"):
            merit, points = "right", 1
        else:
            merit, points = "first", 3
            paid_first.add(relative)
        made.append((who, relative))
        lines.append(f"  {who}: {relative} {word}, {merit} ({points:+})\n")
        if who == name:
            own.append(points)
    assert sorted(made) == sorted(guesses), heard
    section = f"\n=== Hunches ===\n{''.join(lines)}" if lines else ""
    assert f"Edie {habits['Edie']}.\n{section}\n=== Scores ===" in heard, heard
    return own


def check(name, guesses, heard, tellings, bid):
    revealed = heard.split("=== The family's habits ===")[1]
    habits = {who: re.search(rf"{who} (.+)\.\n", revealed)[1] for who in RELATIVES}

    def retell(length, chain, last):
        for teller in chain:
            length = HABITS[habits[teller]](length, last)
        return length

    last_fish, own = int(re.search(r"a (\d+)-inch bass", heard)[1]), []
    for who, caught, chain, tale, last in re.findall(r"(You whisper|\w+ shares): (\d+)" + TALE, heard):
        chain = chain.split(" > ")
        assert (int(tale), int(last)) == (retell(int(caught), chain, last_fish), last_fish), heard
        if who in ("You whisper", f"{name} shares"):
            own.append(("whisper" if who == "You whisper" else "share", int(caught), chain))
        if who != "You whisper":
            last_fish = int(tale)
    assert own == tellings, heard
    assert not re.search(r"whispers: .*\d", heard), heard

    chain, tale, last = re.search(r"Grandfather's tale: \?" + TALE, heard).groups()
    chain, tale = chain.split(" > "), int(tale)
    caught = int(re.search(r"really caught (\d+)", heard)[1])
    assert (retell(caught, chain, last_fish), int(last)) == (tale, last_fish), heard

    unwound = re.findall(r"(\w+) said (\d+), (?:but had heard only (\d+))?.*\n  \(\1 (.+)\.\)", heard)
    assert [(who, int(said), int(was or said), habit) for who, said, was, habit in unwound] == [
        (chain[i], retell(caught, chain[: i + 1], last_fish), retell(caught, chain[:i], last_fish),
         habits[chain[i]])
        for i in (2, 1, 0)
    ], heard

    bids = map(int, re.findall(r" (\d+)[,.]", re.search(r"The bids:.*", heard)[0]))
    right = [n for n in sorted({*range(1, 61), *bids}) if retell(n, chain, last_fish) == tale]
    listed = re.findall(r"\d+", re.search(r"really caught .*\n.*", heard)[0])
    assert sorted(map(int, listed)) == right, heard

    for_bid = 10 if retell(bid, chain, last_fish) == tale else 4 if abs(bid - caught) <= 3 else 0
    shares = sum(voice == "share" for voice, _, _ in tellings)
    hunches = check_hunches(name, heard, habits, guesses)
    points = for_bid + 2 * shares + sum(hunches)
    verdict = {10: "right", 4: "close", 0: "wrong"}[for_bid]
    line = f"{points:4}  {name}: bid {bid}, {verdict} (+{for_bid}); shared {shares} (+{2 * shares})"
    if hunches:
        line += f"; hunches {len(hunches)} ({sum(hunches):+})"
    assert f"\n{line}\n" in heard, heard


async def play_and_check(table, name, table_size, guesses):
    check(name, guesses, *await play(table, name, table_size, guesses))


async def play_everywhere():
    guesses = [{} for _ in range(TABLES)]
    players = [
        play_and_check(f"table{table}", f"player{seat}", table % 6 + 1, guesses[table])
        for table in range(TABLES)
        for seat in range(table % 6 + 1)
    ]
    await asyncio.gather(*players)
