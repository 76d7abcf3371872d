test "the lead rests only if it had to share a processor, and then keeps to its share of them all" {
  (lasted, processors, whole) = each(
    (100ms, 1, 0s),
    (140ms, 1, 0s),
    (200ms, 1, 6s),
    (200ms, 4, 1.5s),
    (1h, 4, 1.5s),  // as when it was stopped for a while
  )

  began = Clock.monotonic()
  expect Stint { began, worked: 100ms, lasted }.end_of_rest(processors) == began + whole
}
