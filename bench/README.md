# Benchmarks
Run these from the package's folder. Each pass prints a digest of its answers, so that two builds can be compared.

## The balance pass
`stet build bench/balance_pass.stet -o tmp/pass && tmp/pass` times a team's balance pass over four fighters of 60 moves. On four cores of a shared Xeon it takes about half a second, or up to twice that when the machine is busy, and 16 MB:

| Part | Time |
|-|-|
| Surveys of 16 pairings at 10 distances | 45 ms |
| Their charts | 6 ms |
| 18 million frames by `play` | 210 ms, or 85 million frames a second |
| 18 million frames by `step` | 175 ms, or 100 million frames a second |

A bout uses one core. A large survey or chart uses them all, and with `STET_CORES=1` the pass's surveys take about 140 ms and its peak is 11 MB.

## The combo pass
`stet build bench/combo_pass.stet -o tmp/combos && tmp/combos 8 1000 0` times the combos of the same 16 pairings at their 10 distances. Its arguments are the limit, the room behind the attacker and the defender, and how many dashes to give each fighter, which is none if it's left out. The search uses one core.

| Stage | Limit | One pairing | Peak memory |
|-|-|-|-|
| In the open, or with 1,000 behind each | 8 | 0.2 to 0.9 s | 25 MB |
| The defender cornered, and 1,000 behind the attacker | 8 | 0.7 to 1.1 s | 28 MB |
| The attacker cornered, and 1,000 behind the defender | 8 | 1 to 17 s | 300 MB |
| 300 behind each | 8 | 2 s to over 2 minutes | 1.3 GB |
| In the open | 16 | 0.2 to 1.7 s | 46 MB |
| Either one cornered, and 1,000 behind the other | 16 | 1 to 47 s | 550 MB |
| 1,000 behind each | 16 | up to 76 s | 900 MB |
| In the open, with a dash each way | 8 | 0.4 to 1.7 s | 44 MB |
| The same | 16 | 0.8 to 3.5 s | 87 MB |
| The defender cornered, and 1,000 behind the attacker, with a dash each way | 8 | 3 to 12 s | 200 MB |

Near a wall that a combo can reach, each distance from it is searched by itself, and kept until the survey ends. Dashes lead to more such distances, and a higher limit brings further walls into reach. With a dash each way, a limit of 16 and a wall within 1,000, a pairing can take over 100 s. Fighters of 255 moves take about 12 s in the open with a limit of 16, and 15 s with the defender cornered and a limit of 8.

## Bouts and surveys
`stet build bench/bouts_and_surveys.stet -o tmp/busy && tmp/busy` times bouts and surveys with 5, 50 and 255 moves a side. Its joysticks are random and very busy, and with 255 moves its bouts run at 20 to 30 million frames a second.
