No. 1 · Gold, B14: ▲← ↑↑ ▲↑ ↑→ ▲· ·· ▲· ▲↑ ·· ▲· ·· ▲· ·· ▲↓ ↓↓ ▲↓ ↓↓ ▲↓ ·· ▲· ·· ▲·
No. 2 · Gold, C14: ▲↑ ↑↑ ▲↑ ↑↓ ▲· ·· ▲· ▲↓ ○○ ▲← ○→ ▲· ·· ▲○ ○○ ▲○ ↓↓ ▲↓ ↓· ▲· ·· ▲·
No. 3 · Gold, D14: ▲← ↑↑ ▲↑ ↑→ ▲· ·· ▲· ▲→ →○ ▲○ ←← ▲· ·· ▲↓ ↓↓ ▲↓ ○← ▲→ ·· ▲· ·· ▲·
No. 4 · Gold, E14: ▲→ ↑↑ ▲↑ ↑← ▲· ·· ▲· ▲↑ ↑○ ▲○ ↓· ▲· ·· ▲○ ↓↓ ▲↓ ↓↓ ▲· ·· ▲· ·· ▲·
No. 5 · Gold, B15: ▲← ↑↑ ▲↑ ↑○ ▲→ ·· ▲· ▲↓ ↓· ▲· ·· ▲· ·· ▲↓ ↓↓ ▲↓ ←· ▲· ·· ▲· ·· ▲·
No. 6 · Gold, C15: ▲↓ ↑↑ ▲↑ ○↑ ▲↑ ·· ▲· ▲→ ↓↓ ▲↓ ←· ▲· ·· ▲↓ ↓→ ▲→ →→ ▲· ·· ▲· ·· ▲·
No. 7 · Gold, D15: ▲← ↑↑ ▲↑ ↑→ ▲· ·· ▲· ▲↑ ↓↓ ▲· ·· ▲· ·· ▲→ ↓↓ ▲↓ →· ▲· ·· ▲· ·· ▲·
No. 8 · Gold, E15: ▲→ ↑↑ ▲↑ ↑← ▲· ·· ▲· ▲→ ↓↓ ▲← ·· ▲· ·· ▲→ →↓ ▲↓ ↓↓ ▲→ ·· ▲· ·· ▲·
No. 9 · Green, B12: ▲○ ←↑ ▲↑ →↓ ▲↓ ·· ▲· ▲← →↑ ▲↑ ○↓ ▲· ·· ▲↓ ↓↓ ▲○ ←→ ▲· ·· ▲· ·· ▲·
No. 10 · Green, C12: ▲○ →→ ▲← ←← ▲→ ·· ▲· ▲→ →↑ ▲↑ ←← ▲· ·· ▲○ ○○ ▲○ ↓↓ ▲↓ ·· ▲· ·· ▲·
No. 11 · Green, D12: ▲→ →↑ ▲← ←↓ ▲· ·· ▲· ▲→ ↑↑ ▲↑ ←· ▲· ·· ▲↑ ↓↓ ▲↓ ○↓ ▲· ·· ▲· ·· ▲·
No. 12 · Green, E12: ▲→ ↑← ▲↓ ·· ▲· ·· ▲· ▲↑ →○ ▲○ ○← ▲· ·· ▲→ ↓↓ ▲· ·· ▲· ·· ▲· ·· ▲·
No. 13 · Green, B13: ▲↓ ↓← ▲↑ ↑○ ▲→ ·· ▲· ▲↓ ·· ▲· ·· ▲· ·· ▲← ↓· ▲· ·· ▲· ·· ▲· ·· ▲·
No. 14 · Green, C13: ▲← ↓○ ▲→ ○↑ ▲· ·· ▲· ▲↑ ○← ▲○ →· ▲· ·· ▲○ ○○ ▲○ →→ ▲· ·· ▲· ·· ▲·
No. 15 · Green, D13: ▲○ ○○ ▲→ ○○ ▲← ·· ▲· ▲○ ↓← ▲↑ →· ▲· ·· ▲→ →→ ▲↓ ·· ▲· ·· ▲· ·· ▲·
No. 16 · Green, E13: ▲→ →○ ▲← ○○ ▲← ·· ▲· ▲→ ↓← ▲· ·· ▲· ·· ▲→ →→ ▲↓ ·· ▲· ·· ▲· ·· ▲·
No. 17 · Blue, B11: ▲← ↑→ ▲↓ ↓↓ ▲↓ ·· ▲· ▲← ↑↑ ▲↑ ↑→ ▲· ·· ▲← →↓ ▲↓ ·· ▲· ·· ▲· ·· ▲·
No. 18 · Blue, C11: ▲○ ○← ▲↓ ↓↓ ▲→ ·· ▲· ▲→ ←↑ ▲↑ ↑→ ▲· ·· ▲→ →→ ▲↓ ·· ▲· ·· ▲· ·· ▲·
No. 19 · Blue, D11: ▲○ →← ▲○ ↓↓ ▲↓ ·· ▲· ▲↓ ←○ ▲↑ ↑· ▲· ·· ▲○ ○← ▲← ·· ▲· ·· ▲· ·· ▲·
No. 20 · Blue, E11: ▲→ →↓ ▲↓ ↓← ▲← ·· ▲· ▲↑ ○↑ ▲→ ←· ▲· ·· ▲→ →→ ▲↓ ·· ▲· ·· ▲· ·· ▲·
No. 21 · Red, B10: ▲↓ ↓↓ ▲↓ ↓↓ ▲↑ ·· ▲· ▲← ↑↑ ▲↑ →· ▲· ·· ▲↓ ↓↓ ▲↓ ↓↓ ▲↓ ↓↓ ▲· ·· ▲·
No. 22 · Red, C10: ▲← ↓↓ ▲↓ ↓↓ ▲→ ·· ▲· ▲↑ ↑↑ ▲↑ ↑↑ ▲· ·· ▲→ ↓↓ ▲↓ ↓↓ ▲↓ ↓↓ ▲↓ ↓↓ ▲↓
No. 23 · Red, D10: ▲○ ↓↓ ▲↓ ↓↓ ▲· ·· ▲· ▲↓ ↑○ ▲○ ↑· ▲· ·· ▲→ →↓ ▲↓ ↓↓ ▲↓ ↓↓ ▲→ ·· ▲·
No. 24 · Red, E10: ▲↓ ↓↓ ▲↓ ↓· ▲· ·· ▲· ▲↑ ○↑ ▲↑ ↑↑ ▲· ·· ▲○ ↓↓ ▲↓ ↓↓ ▲↓ ↓↓ ▲↓ ↓↓ ▲·
