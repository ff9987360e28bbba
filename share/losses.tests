fn share(lost: Size, rated: Size) -> Percent? { Tally { lost, rated, due: 5 }.share_lost() }

test share {
  0, 0   => none
  0, 3   => 0
  2, 0   => 100
  1, 2   => 33
  2, 1   => 67
  1, 7   => 13
  1, 199 => 1
  1, 200 => 0
}
