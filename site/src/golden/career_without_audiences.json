{"treaties":[{"nation":"grumbold","temper":"candid","history":{"policy":{"anniversary":{"year":4,"date":3,"move":"lower"},"grudge":{"offense":"lowering_twice","length":2,"reprisal":"escalate"},"habit":"copycat"},"days":[{"ours":"lower","theirs":"hold","our_height":7,"their_height":8},{"ours":"hold","theirs":"lower","our_height":7,"their_height":7},{"ours":"lower","theirs":"lower","our_height":6,"their_height":6},{"ours":"hold","theirs":"lower","our_height":6,"their_height":5},{"ours":"lower","theirs":"hold","our_height":5,"their_height":5},{"ours":"hold","theirs":"lower","our_height":5,"their_height":4},{"ours":"lower","theirs":"lower","our_height":4,"their_height":3},{"ours":"lower","theirs":"lower","our_height":3,"their_height":2}],"predictions":["hold","lower","lower","lower","hold","lower","lower","lower"]},"solution":{"policy":{"anniversary":{"year":4,"date":3,"move":"lower"},"grudge":{"offense":"lowering_twice","length":2,"reprisal":"escalate"},"habit":"copycat"},"days":[{"ours":"lower","theirs":"hold","our_height":7,"their_height":8},{"ours":"hold","theirs":"lower","our_height":7,"their_height":7},{"ours":"lower","theirs":"lower","our_height":6,"their_height":6},{"ours":"hold","theirs":"lower","our_height":6,"their_height":5},{"ours":"lower","theirs":"hold","our_height":5,"their_height":5},{"ours":"lower","theirs":"lower","our_height":4,"their_height":4},{"ours":"lower","theirs":"lower","our_height":3,"their_height":3}],"predictions":["hold","lower","lower","lower","hold","lower","lower"]},"theory":{},"stolen":[],"pencilled":[]}],"current":{"nation":"snood","temper":"candid","history":{"policy":{"anniversary":{"year":4,"date":3,"move":"lower"},"grudge":{"offense":"lowering_twice","length":2,"reprisal":"escalate"},"habit":"copycat"},"days":[{"ours":"hold","theirs":"hold","our_height":8,"their_height":8},{"ours":"hold","theirs":"hold","our_height":8,"their_height":8},{"ours":"hold","theirs":"lower","our_height":8,"their_height":7},{"ours":"hold","theirs":"hold","our_height":8,"their_height":7},{"ours":"hold","theirs":"hold","our_height":8,"their_height":7}],"predictions":["hold","hold","lower","hold","hold"]},"solution":{"policy":{"anniversary":{"year":4,"date":3,"move":"lower"},"grudge":{"offense":"lowering_twice","length":2,"reprisal":"escalate"},"habit":"copycat"},"days":[{"ours":"lower","theirs":"hold","our_height":7,"their_height":8},{"ours":"hold","theirs":"lower","our_height":7,"their_height":7},{"ours":"lower","theirs":"lower","our_height":6,"their_height":6},{"ours":"hold","theirs":"lower","our_height":6,"their_height":5},{"ours":"lower","theirs":"hold","our_height":5,"their_height":5},{"ours":"lower","theirs":"lower","our_height":4,"their_height":4},{"ours":"lower","theirs":"lower","our_height":3,"their_height":3}],"predictions":["hold","lower","lower","lower","hold","lower","lower"]},"theory":{"year":4,"date":3,"celebration":"lower","offense":"lowering_twice","reprisal":"escalate","length":2,"habit":"copycat"},"stolen":[],"pencilled":["hold","lower"]}}
