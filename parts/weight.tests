test rounded {
  0, 10   => Weight { steps: 0, amount: 0 }
  14, 10  => Weight { steps: 1, amount: 10 }
  15, 10  => Weight { steps: 2, amount: 20 }
  -4, 10  => Weight { steps: 0, amount: 0 }
  -15, 10 => Weight { steps: -2, amount: -20 }
  12, 5   => Weight { steps: 2, amount: 10 }
  13, 5   => Weight { steps: 3, amount: 15 }
  7, 1    => Weight { steps: 7, amount: 7 }
}
