def tally(ballots):
    received = counted = rejected = set_aside = 0
    for ballot in ballots:
        received += 1
        if ballot.is_valid:
            counted += 1
        elif ballot.is_provisional:
            set_aside += 1
        elif ballot.is_late:
            continue
        else:
            rejected += 1
    return counted


def recount(pending):
    counted = rejected = sheets = 0
    while pending > 0:
        pending -= 1
        sheets += 2
        if looks_right():
            counted += 1
        else:
            rejected += 1
    return counted
