expect choose_next([true, true, true], 0) == Choice { next: 1, skipped: [] }
expect choose_next([true, false, true], 0) == Choice { next: 2, skipped: [1] }
expect choose_next([false, true, true, false], 2) == Choice { next: 1, skipped: [3, 0] }
expect choose_next([false, true, false], 1) is none
expect choose_next([true], 0) is none
