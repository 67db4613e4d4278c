#!/usr/bin/env python3
# Runs the built program, $PROGRAM, on large captures whose answers are known.
import os
import signal
import subprocess
import time

START_NS = 1_799_312_400_000_000_000
SLOT_NS = 10_000  # At 100G, the port sends 125,000 bytes in each.
WARNING = "Warning: a slot is longer than the buffer takes to drain, so a burst inside one could go unseen"


def capture(inputs, slots, usual, special):
    """Every slot has the counts `usual`, unless `special` gives others for it."""
    def cells(counts):
        return ",".join(map(str, counts))

    usual_cells = cells(usual)
    lines = ["time_ns," + ",".join(f"as{i}" for i in range(inputs))]
    for t in range(slots):
        lines.append(f"{START_NS + t * SLOT_NS},{cells(special[t]) if t in special else usual_cells}")
    return lines


def run(lines, buffer, cut_bytes=0, options=()):
    """A pipe and a file are read in different ways, so this tries both, and they have to agree."""
    command = [os.environ["PROGRAM"], "--rate", "100G", "--buffer", buffer, *options]
    text = "\n".join(lines) + "\n"
    text = text[: len(text) - cut_bytes]
    with open("capture.csv", "w") as file:
        file.write(text)

    piped = subprocess.run(command, input=text, capture_output=True, text=True)
    named = subprocess.run(command + ["capture.csv"], capture_output=True, text=True)
    assert (named.returncode, named.stderr) == (piped.returncode, piped.stderr), named.stderr
    assert named.stdout == piped.stdout
    return piped


def episodes(result):
    """Returns each episode's lines, after checking that its printed shares add up."""
    assert (result.returncode, result.stderr) == (0, ""), result.stderr
    found = [text.splitlines() for text in result.stdout.split("\nEpisode ")[1:]]
    for lines in found:
        *shares, total = [int(row.split()[1].replace(",", "")) for row in lines[4:]]
        assert sum(shares) == total, lines
    return found


def summary(lines, buffer, *options):
    """Returns the lines after the number of episodes, with one space between the table's cells."""
    result = run(lines, buffer, options=["--summary", *options])
    assert (result.returncode, result.stderr) == (0, ""), result.stderr
    _, *rest = result.stdout.split("\nEpisodes: ")[1].splitlines()
    return [" ".join(line.split()) for line in rest]


def bursts_on_a_half_empty_port():
    # Both kinds of burst add 250,000 bytes a slot for 10 slots, which is 1,875,000 more than the
    # port sends. The other slots have 62,500 to spare, so with a buffer of 1 MB a window can take
    # in 13 of them and still be over.
    usual = [3125] * 20
    one_large = [253_125] + usual[1:]
    four_together = usual[:16] + [65_625] * 4
    starts = range(1000, 1_000_000, 9973)
    special = {
        start + k: four_together if n % 2 else one_large
        for n, start in enumerate(starts)
        for k in range(10)
    }
    lines = capture(20, 1_000_000, usual, special)
    result = run(lines, "1MB")
    assert "Average load: 50.2%" in result.stdout
    assert "100us 250.0% 3,125,000 2,250,000 707" in " ".join(result.stdout.split())

    found = episodes(result)
    assert len(found) == len(starts)
    for n, start in enumerate(starts):
        time_ns = START_NS + start * SLOT_NS
        assert found[n][:3] == [
            f"{n + 1}: 360us from time_ns {time_ns - 13 * SLOT_NS}",
            f"Worst window: 100us from time_ns {time_ns}, at 250.0% load and 875,000 bytes over",
            "Coincidence: no input is too much alone, but as16, as17, as18 and as19 are together"
            if n % 2
            else "Sole cause: as0",
        ], found[n]

    # With --top, the rest of the 20 inputs share a row, and the causes name whom they did.
    for full, short in zip(found, episodes(run(lines, "1MB", options=["--top", "3"])), strict=True):
        assert short[:3] == full[:3]
        assert [row.split() for row in short[3:7] + short[8:]] == [
            row.split() for row in full[3:7] + full[-1:]
        ]

    # Without one of the four, a burst is 1,218,750 more than the port sends. Without a steady
    # input, it's 31,250 less than it was. There are 51 bursts from as0, and 50 from the four.
    totals = f"of {62_500 * 1_000_000 + 2_500_000 * 101:,}", "Buffer for no drops: 1,875,000 bytes"
    assert summary(lines, "1MB", "--worst", "2") == [
        f"Dropped: 88,375,000 bytes {totals[0]}",
        totals[1],
        "",
        "Input Saved without it Share Episodes ended Sole cause",
        "as0 46,187,500 52.3% 51 51",
        *[f"as{i} 34,406,250 38.9% 0 0" for i in range(16, 20)],
        *[f"as{i} 3,156,250 3.6% 0 0" for i in range(1, 16)],
        "",
        "Worst episodes:",
        f"Episode {found[0][0]}, drops 875,000 bytes, or 0 without as0",
        f"Episode {found[1][0]}, drops 875,000 bytes, or 218,750 without as16 (tied with 3 others)",
    ]
    assert summary(lines, "1875000") == [f"Dropped: 0 bytes {totals[0]}", totals[1]]
    assert summary(lines, "1874999")[0] == f"Dropped: 101 bytes {totals[0]}"

    # A slot that's missing deep in the capture is reported at its own line.
    del lines[700_001]
    result = run(lines, "1MB")
    missing = START_NS + 700_000 * SLOT_NS
    assert (result.returncode, result.stdout) == (2, "")
    assert result.stderr == (
        f"microburst: line 700002: expected the slot at {missing}, but found {missing + SLOT_NS}\n"
    )


def one_episode_as_long_as_the_capture():
    lines = capture(2, 1_000_000, [125_001, 7], {})
    [episode] = episodes(run(lines, "0"))
    assert episode[0] == f"1: 10s from time_ns {START_NS}"
    assert episode[2] == "Sole cause: as0"
    assert summary(lines, "0")[4:6] == ["as0 8,000,000 100.0% 1 1", "as1 7,000,000 87.5% 0 0"]
    assert summary(lines, "1GB")[1] == "Buffer for no drops: 8,000,000 bytes"


def an_episode_in_every_third_slot():
    special = {t: [125_000, 1] for t in range(0, 150_000, 3)}
    found = episodes(run(capture(2, 150_000, [0, 0], special), "0"))
    assert [lines[0] for lines in found] == [
        f"{n + 1}: 10us from time_ns {START_NS + t * SLOT_NS}" for n, t in enumerate(special)
    ]
    assert summary(capture(2, 150_000, [0, 0], special), "0", "--worst", "50000")[8:] == [
        f"Episode {lines[0]}, drops 1 byte, or 0 without as0 (tied with 1 other)" for lines in found
    ]


def peaks_on_a_quiet_port():
    special = {700_001: [60_000, 1], 300_511: [40_000, 0], 300_512: [0, 40_000]}
    result = run(capture(2, 1_000_000, [1000, 1000], special), "0")
    assert episodes(result) == []
    assert result.stdout.endswith(f"\nEpisodes: 0\n{WARNING}\n")
    peaks = {row[0]: row[2] for row in map(str.split, result.stdout.splitlines()[5:-3])}
    assert [peaks[length] for length in ["10us", "20us", "1ms", "2s", "5s", "10s"]] == [
        "60,001",
        "80,000",
        "276,000",
        "400,076,000",
        "1,000,134,001",
        "2,000,134,001",
    ], peaks


def a_last_burst_that_draws_in_the_whole_capture():
    special = {199_999: [4_000_000_000] * 8}
    [episode] = episodes(run(capture(8, 200_000, [7] * 8, special), "2MB"))
    assert episode[0] == f"1: 2s from time_ns {START_NS}"
    assert episode[4].split()[1] == f"{4_000_000_000 + 7 * 199_999:,}"


def rows_longer_than_a_piece():
    lines = capture(150_000, 5, [0] * 150_000, {2: [1] * 150_000})
    [episode] = episodes(run(lines, "0"))
    assert len(episode) == 4 + 150_000 + 1
    assert summary(lines, "0")[-1].endswith("or 24,999 without as0 (tied with 149,999 others)")

    [episode] = episodes(run(lines, "0", options=["--top", "2"]))
    assert [row.split()[:2] for row in episode[4:]] == [
        ["as0", "1"],
        ["as1", "1"],
        ["(others)", "149,998"],
        ["(total)", "150,000"],
    ]
    assert summary(lines, "0", "--top", "2")[4:7] == ["as0 1 0.0% 0 0", "as1 1 0.0% 0 0", ""]


def captures_that_are_cut_off_in_the_last_count():
    for inputs, slots in [(2, 1_000_000), (150_000, 5)]:
        result = run(capture(inputs, slots, [500] * inputs, {}), "0", cut_bytes=3)
        assert (result.returncode, result.stdout) == (2, "")
        assert result.stderr == (
            f"microburst: line {slots + 1}: the last row has no line ending,"
            " so the capture may have been cut off\n"
        )


def a_file_that_is_written_during_a_run():
    def text(header, burst, slots):
        return "\n".join([header] + capture(2, slots, [100, 100], {1000: burst})[1:] + [""]).encode()

    old = text("time_ns,a,b", [500_000, 100], 2_000_000)
    appended = text("time_ns,a,b", [500_000, 100], 2_000_010)
    swapped = text("time_ns,b,a", [100, 500_000], 2_000_010)
    command = [os.environ["PROGRAM"], "--rate", "100G", "--buffer", "1000", "live.csv"]
    changed = (2, "", 'microburst: "live.csv": it has changed since it was read\n')
    for new in [appended, swapped, old[: old.index(b"\n", len(old) // 2) + 1]]:
        for delay in [0.002, 0.005, 0.01, 0.02]:
            with open("live.csv", "wb") as file:
                file.write(old)

            process = subprocess.Popen(command, stdout=subprocess.PIPE, stderr=subprocess.PIPE, text=True)
            time.sleep(delay)
            process.send_signal(signal.SIGSTOP)
            with open("live.csv", "r+b") as file:
                file.write(new)
                file.truncate()

            process.send_signal(signal.SIGCONT)
            out, err = process.communicate()
            if new is appended or (process.returncode, out, err) != changed:
                [episode] = episodes(subprocess.CompletedProcess(command, process.returncode, out, err))
                assert episode[2] == "Sole cause: a", episode


bursts_on_a_half_empty_port()
one_episode_as_long_as_the_capture()
an_episode_in_every_third_slot()
peaks_on_a_quiet_port()
a_last_burst_that_draws_in_the_whole_capture()
rows_longer_than_a_piece()
captures_that_are_cut_off_in_the_last_count()
a_file_that_is_written_during_a_run()
