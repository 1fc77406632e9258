#!/usr/bin/env python3
"""Takes the largest piece that's allowed through the built server, and then restarts it.

Four parts of 400 notes share 30 passages, and 20 proposals each reverse a whole part. Last, a
retyping takes off 400 marks and ends 399 agreements. Two more pieces do much the same with every
note repeated, in one repeat and in 400. On one more, the players accept all.
"""
from ensemble import SEATS, gather, slowest, start, wait_until_up

SIXTEENTH = 26880 // 16


def slur(seat, index):
    """A slur onto one note of a plain part, and its trace as worked out by hand."""
    later = range(index, 400)
    pairs = [(a, b) for i, a in enumerate(SEATS) for b in SEATS[i + 1:] if seat in (a, b)]
    draft = dict(rebowings=[dict(seat=seat, start=index * SIXTEENTH, bow="slurred")], differences=[])
    trace = dict(
        edits=[dict(seat=seat, start=index * SIXTEENTH, was="alternating", now="slurred",
                    slur_from=(index - 1) * SIXTEENTH)],
        reversals=[dict(seat=seat, start=i * SIXTEENTH, direction=["up", "down"][i % 2]) for i in later],
        new_clashes=[dict(tick=i * SIXTEENTH, upper=a, lower=b) for i in later for a, b in pairs],
        kept_clashes=[], cleared_clashes=[], asked=SEATS)
    return dict(draft=draft, seen=trace, comment="")


def up_bow(seat, index, order):
    """An up-bow on a note that went down, and its trace. It reverses all that's played from there on,
    unless the note went up the second time, where the reversals then stop."""
    turns = order[order.index((index, "first")):]
    again = turns.index((index, "second"))
    later = turns if again % 2 == 0 else turns[:again]
    first = order.index(turns[0])
    pairs = [(a, b) for i, a in enumerate(SEATS) for b in SEATS[i + 1:] if seat in (a, b)]
    clashes = [dict(tick=i * SIXTEENTH, upper=a, lower=b, time=on) for a, b in pairs for i, on in later]
    mark = dict(marked="up")
    trace = dict(
        edits=[dict(seat=seat, start=index * SIXTEENTH, was="alternating", now=mark)],
        reversals=[dict(seat=seat, start=i * SIXTEENTH, direction=["up", "down"][at % 2], time=on)
                   for at, (i, on) in enumerate(later, first)],
        new_clashes=sorted(clashes, key=lambda it: it["tick"]), kept_clashes=[], cleared_clashes=[], asked=SEATS)
    draft = dict(rebowings=[dict(seat=seat, start=index * SIXTEENTH, bow=mark)], differences=[])
    return dict(draft=draft, seen=trace, comment="")


def fill_piece(players, quartet, typed, change):
    leader = players[0]
    piece = leader.call("pieces/add", quartet_id=quartet, details=dict(title="Moto perpetuo"))
    for player in players:
        player.call("pieces/type_part", id=piece, change=dict(was="", now=typed))
    for number in range(30):
        bar = number % 25 + 1
        span = dict(name=f"Bar {bar}", first_bar=bar, first_beat=1, last_bar=bar, last_beat=4, seats=SEATS)
        leader.call("passages/add", piece_id=piece, span=span)
    for player, seat in zip(players, SEATS):
        for index in range(1, 6):
            assert player.call("proposals/propose", piece_id=piece, **change(seat, index)) == "waiting"
    return piece


def rehearse(players, quartet, typed, change):
    leader, piece = players[0], fill_piece(players, quartet, typed, change)
    assert sum(it["piece_id"] == piece for it in leader.call("inbox/waiting")) == 15
    terms = leader.call("proposals/list", piece_id=piece)[0]["terms"]
    outcomes = [player.call("proposals/accept", piece_id=piece, seen=terms) for player in players[1:]]
    assert outcomes == ["waiting", "waiting", "adopted"], outcomes
    return piece


def rehearse_repeats(players, quartet):
    times = ["first", "second"]
    forms = [("|: 16*400 :|", [(i, on) for on in times for i in range(400)], 800),
             (" :|: ".join(["16"] * 400) + " :|", [(i, on) for i in range(400) for on in times], 1)]
    for typed, order, reversed_count in forms:
        piece = rehearse(players, quartet, typed, lambda seat, number: up_bow(seat, 2 * number - 2, order))
        assert len(players[0].call("pieces/sheet", id=piece)["score"]["agreed"]) == reversed_count * 3
        players[0].call("pieces/type_part", id=piece, change=dict(was=typed, now="16*400"))
        agreed = players[0].call("pieces/sheet", id=piece)["score"]["agreed"]
        assert len(agreed) > 0 and all(it["time"] == "first" for it in agreed)


def accept_all(player, piece):
    """Makes the calls that the page makes for "Accept all"."""
    outcomes = []
    for shown in player.call("proposals/list", piece_id=piece):
        if shown["may_accept"]:
            try:
                outcomes.append(player.call("proposals/accept", piece_id=piece, seen=shown["terms"]))
            except SystemExit as refusal:
                if "affect you" not in str(refusal):
                    raise
                outcomes.append("not asked")
    return outcomes


def all_accept_all(players, quartet):
    """The violist is the last whom the cellist's proposals need. Adopting the first reverses the whole
    part, so the other four then reverse nothing, and everyone is asked again about the rest."""
    order = [(i, on) for on in ["first", "second"] for i in range(400)]
    piece = fill_piece(players, quartet, "|: 16*400 :|", lambda seat, number: up_bow(seat, 2 * number - 2, order))
    assert [accept_all(player, piece) for player in players[:3]] == [
        ["waiting"] * 15, ["waiting"] * 15, ["waiting"] * 10 + ["adopted"] + ["not asked"] * 4]
    assert accept_all(players[0], piece) == ["waiting"] * 15
    lines = players[0].call("history/recent", piece_id=piece)
    assert sum(" accepted " in it["sentence"] for it in lines) == 15 + 15 + 11 + 15


def mark_and_clear(cellist, piece):
    """The cellist marks every note as it's played, which asks nobody, and then retypes them away."""
    marks = [(i * SIXTEENTH, dict(marked=["down", "up"][i % 2])) for i in range(400)]
    draft = dict(rebowings=[dict(seat="cello", start=start, bow=bow) for start, bow in marks], differences=[])
    trace = dict(edits=[dict(seat="cello", start=start, was="alternating", now=bow) for start, bow in marks],
                 reversals=[], new_clashes=[], kept_clashes=[], cleared_clashes=[], asked=["cello"])
    assert cellist.call("proposals/propose", piece_id=piece, draft=draft, seen=trace, comment="") == "adopted"

    cellist.call("pieces/type_part", id=piece, change=dict(was="16*400", now="r1*25"))
    assert cellist.call("history/recent", piece_id=piece)[0]["details"] == [
        f"Took off the {['down', 'up'][i % 2]}-bow at bar {i // 16 + 1}, beat {i // 4 % 4 + 1}{['', '¼', '½', '¾'][i % 4]}"
        for i in range(400)] + [
        "Ended 399 agreed differences between Violin I and Cello, from bar 1, beat 1¼ to bar 25, beat 4¾"]
    assert len(cellist.call("pieces/sheet", id=piece)["score"]["agreed"]) == 399 * 2


def report(title):
    print(f"{title}:")
    for route, seconds in slowest.items():
        print(f"  {route}: {seconds * 1000:.0f} ms at most")
    slowest.clear()


def main():
    server = start()
    try:
        wait_until_up()
        players, quartet = gather()
        piece = rehearse(players, quartet, "16*400", slur)
        leader = players[0]
        server.kill()
        server.wait()
        server = start()
        wait_until_up()
        assert len(leader.call("pieces/sheet", id=piece)["score"]["agreed"]) == 399 * 3
        [listed] = leader.call("pieces/list", quartet_id=quartet)
        assert (listed["clash_count"], listed["proposal_count"]) == (0, 19), listed
        mark_and_clear(players[3], piece)
        report("Without repeats")
        rehearse_repeats(players, quartet)
        report("With repeats")
        all_accept_all(players, quartet)
        report("Accept all")
    finally:
        server.kill()
        server.wait()


main()
