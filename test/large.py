#!/usr/bin/env python3
# Runs the built program, $PROGRAM, on large captures whose answers are known.
import os
import subprocess

START_NS = 1_799_312_400_000_000_000
SLOT_NS = 10_000  # At 100G, the port sends 125,000 bytes in each.


def capture(inputs, slots, usual, special):
    """Every slot has the counts `usual`, unless `special` gives others for it."""
    def cells(counts):
        return ",".join(map(str, counts))

    usual_cells = cells(usual)
    lines = ["time_ns," + ",".join(f"as{i}" for i in range(inputs))]
    for t in range(slots):
        lines.append(f"{START_NS + t * SLOT_NS},{cells(special[t]) if t in special else usual_cells}")
    return lines


def run(lines, buffer, cut_bytes=0):
    """A pipe and a file are read in different ways, so this tries both, and they have to agree."""
    command = [os.environ["PROGRAM"], "--rate", "100G", "--buffer", buffer]
    text = "\n".join(lines) + "\n"
    text = text[: len(text) - cut_bytes]
    with open("capture.csv", "w") as file:
        file.write(text)

    piped = subprocess.run(command, input=text, capture_output=True, text=True)
    named = subprocess.run(command + ["capture.csv"], capture_output=True, text=True)
    assert (named.returncode, named.stderr) == (piped.returncode, piped.stderr), named.stderr
    assert named.stdout == piped.stdout
    return piped


def episodes(result):
    """Returns each episode's lines, after checking that its printed shares add up."""
    assert (result.returncode, result.stderr) == (0, ""), result.stderr
    found = [text.splitlines() for text in result.stdout.split("\nEpisode ")[1:]]
    for lines in found:
        *shares, total = [int(row.split()[1].replace(",", "")) for row in lines[4:]]
        assert sum(shares) == total, lines
    return found


def bursts_on_a_half_empty_port():
    # Both kinds of burst add 250,000 bytes a slot for 10 slots, which is 1,875,000 more than the
    # port sends. The other slots have 62,500 to spare, so with a buffer of 1 MB a window can take
    # in 13 of them and still be over.
    usual = [3125] * 20
    one_large = [253_125] + usual[1:]
    four_together = usual[:16] + [65_625] * 4
    starts = range(1000, 1_000_000, 9973)
    special = {
        start + k: four_together if n % 2 else one_large
        for n, start in enumerate(starts)
        for k in range(10)
    }
    lines = capture(20, 1_000_000, usual, special)
    result = run(lines, "1MB")
    assert "Average load: 50.2%" in result.stdout
    assert "100us 250.0% 3,125,000 2,250,000 707" in " ".join(result.stdout.split())

    found = episodes(result)
    assert len(found) == len(starts)
    for n, start in enumerate(starts):
        time_ns = START_NS + start * SLOT_NS
        assert found[n][:3] == [
            f"{n + 1}: 360us from time_ns {time_ns - 13 * SLOT_NS}",
            f"Worst window: 100us from time_ns {time_ns}, at 250.0% load and 875,000 bytes over",
            "Coincidence: no input is too much alone, but as16, as17, as18 and as19 are together"
            if n % 2
            else "Sole cause: as0",
        ], found[n]

    # A slot that's missing deep in the capture is reported at its own line.
    del lines[700_001]
    result = run(lines, "1MB")
    missing = START_NS + 700_000 * SLOT_NS
    assert (result.returncode, result.stdout) == (2, "")
    assert result.stderr == (
        f"microburst: line 700002: expected the slot at {missing}, but found {missing + SLOT_NS}\n"
    )


def one_episode_as_long_as_the_capture():
    [episode] = episodes(run(capture(2, 1_000_000, [125_001, 7], {}), "0"))
    assert episode[0] == f"1: 10s from time_ns {START_NS}"
    assert episode[2] == "Sole cause: as0"


def an_episode_in_every_third_slot():
    special = {t: [125_000, 1] for t in range(0, 150_000, 3)}
    found = episodes(run(capture(2, 150_000, [0, 0], special), "0"))
    assert [lines[0] for lines in found] == [
        f"{n + 1}: 10us from time_ns {START_NS + t * SLOT_NS}" for n, t in enumerate(special)
    ]


def peaks_on_a_quiet_port():
    special = {700_001: [60_000, 1], 300_511: [40_000, 0], 300_512: [0, 40_000]}
    result = run(capture(2, 1_000_000, [1000, 1000], special), "0")
    assert episodes(result) == []
    peaks = {row[0]: row[2] for row in map(str.split, result.stdout.splitlines()[5:-2])}
    assert [peaks[length] for length in ["10us", "20us", "1ms", "2s", "5s", "10s"]] == [
        "60,001",
        "80,000",
        "276,000",
        "400,076,000",
        "1,000,134,001",
        "2,000,134,001",
    ], peaks


def a_last_burst_that_draws_in_the_whole_capture():
    special = {199_999: [4_000_000_000] * 8}
    [episode] = episodes(run(capture(8, 200_000, [7] * 8, special), "2MB"))
    assert episode[0] == f"1: 2s from time_ns {START_NS}"
    assert episode[4].split()[1] == f"{4_000_000_000 + 7 * 199_999:,}"


def rows_longer_than_a_piece():
    [episode] = episodes(run(capture(150_000, 5, [0] * 150_000, {2: [1] * 150_000}), "0"))
    assert len(episode) == 4 + 150_000 + 1


def captures_that_are_cut_off_in_the_last_count():
    for inputs, slots in [(2, 1_000_000), (150_000, 5)]:
        result = run(capture(inputs, slots, [500] * inputs, {}), "0", cut_bytes=3)
        assert (result.returncode, result.stdout) == (2, "")
        assert result.stderr == (
            f"microburst: line {slots + 1}: the last row has no line ending,"
            " so the capture may have been cut off\n"
        )


bursts_on_a_half_empty_port()
one_episode_as_long_as_the_capture()
an_episode_in_every_third_slot()
peaks_on_a_quiet_port()
a_last_burst_that_draws_in_the_whole_capture()
rows_longer_than_a_piece()
captures_that_are_cut_off_in_the_last_count()
