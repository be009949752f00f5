"""Writes policies.dat: 40 made-up records for policy.cpy, seven of them damaged on purpose."""
from pathlib import Path

LAST_NAMES = ["OKAFOR", "MÜLLER", "NAKAMURA", "O'BRIEN", "PEÑA", "LINDQVIST", "HADDAD"]
FIRST_NAMES = ["ADA", "JONAS", "RENÉE", "SAM", "PRIYA"]
VEHICLES = ["VOLVO 240", "HONDA CIVIC", "FORD TRANSIT", "FIAT PANDA"]


def text(value, size):
    return value.ljust(size).encode("cp037")


def packed(number, size, plus="c"):
    return bytes.fromhex(f"{abs(number):0{2 * size - 1}}{'d' if number < 0 else plus}")


def zoned(number, size):
    *digits, last = text(f"{abs(number):0{size}}", size)
    return bytes([*digits, last & 0x0F | (0xD0 if number < 0 else 0xC0)])


def cover(kind, n):
    if kind == "A":
        return text(VEHICLES[n % 4], 17) + (1985 + n).to_bytes(2, "big") + packed(50_000, 4)
    if kind == "H":
        return text(f"{n * 7} HARBOR ROAD", 20) + packed(n * 1_250_000, 6) + text(f"{1930 + n}", 4)
    heirs = [("SPOUSE", 625), ("CHILD", 375)]
    return packed(n * 2_500_000, 6) + b"".join(text(who, 8) + packed(share, 3, "f") for who, share in heirs)


def policy(n):
    kind = "LAH"[n % 3]
    claims = [text(f"20260{k + 3}15", 8) + packed(n * 12_345 - k * 40_000, 5) for k in range(n % 4)]
    fields = [
        text(f"PL{100_000 + n}{kind}", 9),
        text(LAST_NAMES[n % 7], 14),
        text(FIRST_NAMES[n % 5], 10),
        packed(30_000 + n * 4_175, 5),
        text(f"2025{n % 12 + 1:02}{n % 28 + 1:02}", 8),
        zoned(n * 1_050 * (-1) ** n, 7),
        cover(kind, n).ljust(30, b"\x40"),
        text(f"{len(claims)}", 1),
    ]
    return bytearray(b"".join(fields + claims).ljust(128, b"\x40"))


def damaged_policies():
    records = {n: policy(n) for n in range(1, 41)}
    records[4][35] = 0x4F  # PREMIUM has a half-byte that isn't a digit.
    records[9][8:9] = text("M", 1)  # POLICY-TYPE selects no overlay.
    records[14][39:40] = text("O", 1)  # START-DATE has the letter O for a zero.
    records[18][105:110] = text("", 5)  # The second claim's PAID is spaces.
    records[23][12] = 0x05  # LAST-NAME has a tab.
    records[31][83:84] = text("7", 1)  # CLAIM-COUNT is above 3.
    del records[40][50:]  # The transfer was cut off.
    return b"".join(records.values())


if __name__ == "__main__":
    Path(__file__).with_name("policies.dat").write_bytes(damaged_policies())
