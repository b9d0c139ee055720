== Statement of career age: Ines Tremblay ==
For Aurora Fellowship, at the round of 2027-10-15.
Doctorate on 2020-06-15. The limit is 5 years (1826 days), with ages rounded down to whole months.

    2678  days since the doctorate
    -364  2023-09-05 to 2026-08-31, Research associate at 2/3 time
    -549  extension of 18 months for Ada
  = 1765  days of career age

Career age claimed: 58 months
Days to spare: 90

Documents:
  - Doctoral diploma (every application)
  - Employment contract (Research associate at 2/3 time, from 2023-09-05)
  - Birth or adoption certificate (extension of 18 months for Ada)
