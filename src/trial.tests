import ./samples { three_steps }

expect settle(three_steps(100, 300), 3)
  == :workable(Windows { earliest: [100, 130, 300], latest: [240, 270, 300] })

expect settle(three_steps(241, 300), 3) is :conflict(reasons)
  and reasons.map(reason => reason.link.line) == [1, 4, 5, 3]
