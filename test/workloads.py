# The data and the cursors with which the scripts fill a server.
from server import DOWN, Session

SAMPLES, FINDS = 100, 500  # per well and per sample
CURSORS = 25  # as many as one specialist may leave unread


# It's as long as a name can be.
def name(prefix, number):
    return f"{prefix}{number:05}".ljust(64, "_")


# Loads a well w with 50,000 finds in cores. Each has an older range than the one before, so the
# well's ages take a lot of memory.
def load_cored_well(session):
    session.run_all(["WELL w 1000"])
    for sample in range(SAMPLES):
        numbers = range(sample * FINDS, (sample + 1) * FINDS)
        session.run_all([f"SPECIES {name('x', n)} {n / 100:.2f} 4600" for n in numbers])
        finds = " ".join(name("x", n) for n in numbers)
        session.run_all([f"SAMPLE w {name('s', sample)} {sample} core {finds}"])


# Commits a well w with 50,000 picks, beside an empty well v.
def load_picked_well(session):
    session.run_all(["WELL v 1000", "WELL w 1000"])
    for sample in range(SAMPLES):
        species = [name("x", n) for n in range(sample * FINDS, (sample + 1) * FINDS)]
        session.run_all([f"SPECIES {each} 10 20" for each in species])
        session.run_all([f"SAMPLE w {name('s', sample)} {sample} cuttings {' '.join(species)}"])
    session.expect("PICKTOPS w 0 1000", f"OK {SAMPLES * FINDS} 0")
    session.expect("COMMIT w", "OK 1")


# A row of LIST SPECIES then has 68 bytes.
def load_species(session):
    session.run_all([f"SPECIES {name('x', n)} 1 2" for n in range(20_000)])


# Leaves 500,000 rows unread, on three new sessions of a specialist who has 20,000 species.
def reach_row_limit(a, b, c):
    for session, count in [(a, 12), (b, 12), (c, 1)]:
        for cursor in range(1, count + 1):
            session.expect("LIST SPECIES", f"OK {cursor} 20000")


# Opens cursors on new sessions until one is refused.
def use_up_memory(specialists):
    sessions = []
    for specialist in specialists * CURSORS:
        sessions.append(Session(specialist))
        reply = sessions[-1].send("LIST SPECIES")
        if not reply.startswith("OK "):
            assert reply.startswith(DOWN), reply
            return sessions
    raise AssertionError("the memory never ran short")
