{"treaties":[{"nation":"grumbold","temper":"candid","history":{"policy":{"anniversary":{"year":5,"date":2,"move":"lower"},"grudge":{"offense":"mimicry","length":3,"reprisal":"escalate"},"habit":"trend"},"days":[{"ours":"lower","theirs":"hold","our_height":7,"their_height":8},{"ours":"raise","theirs":"lower","our_height":8,"their_height":7},{"ours":"lower","theirs":"hold","our_height":7,"their_height":7},{"ours":"hold","theirs":"lower","our_height":7,"their_height":6},{"ours":"lower","theirs":"hold","our_height":6,"their_height":6},{"ours":"hold","theirs":"lower","our_height":6,"their_height":5},{"ours":"hold","theirs":"lower","our_height":6,"their_height":4},{"ours":"hold","theirs":"lower","our_height":6,"their_height":3},{"ours":"lower","theirs":"hold","our_height":5,"their_height":3},{"ours":"lower","theirs":"lower","our_height":4,"their_height":2},{"ours":"lower","theirs":"raise","our_height":3,"their_height":3}],"predictions":["hold","lower","hold","lower","hold","lower","lower","lower","hold","lower","raise"]},"solution":{"policy":{"anniversary":{"year":5,"date":2,"move":"lower"},"grudge":{"offense":"mimicry","length":3,"reprisal":"escalate"},"habit":"trend"},"days":[{"ours":"lower","theirs":"hold","our_height":7,"their_height":8},{"ours":"raise","theirs":"lower","our_height":8,"their_height":7},{"ours":"lower","theirs":"hold","our_height":7,"their_height":7},{"ours":"hold","theirs":"lower","our_height":7,"their_height":6},{"ours":"lower","theirs":"hold","our_height":6,"their_height":6},{"ours":"hold","theirs":"lower","our_height":6,"their_height":5},{"ours":"hold","theirs":"lower","our_height":6,"their_height":4},{"ours":"hold","theirs":"lower","our_height":6,"their_height":3},{"ours":"lower","theirs":"hold","our_height":5,"their_height":3},{"ours":"lower","theirs":"lower","our_height":4,"their_height":2},{"ours":"lower","theirs":"raise","our_height":3,"their_height":3}],"predictions":["hold","lower","hold","lower","hold","lower","lower","lower","hold","lower","raise"]},"theory":{},"stolen":[],"pencilled":[],"audiences":[]}],"current":{"nation":"snood","temper":"candid","history":{"policy":{"anniversary":{"year":5,"date":3,"move":"lower"},"grudge":{"offense":"mimicry","length":2,"reprisal":"escalate"},"habit":"echo"},"days":[{"ours":"hold","theirs":"hold","our_height":8,"their_height":8},{"ours":"hold","theirs":"raise","our_height":8,"their_height":9},{"ours":"hold","theirs":"lower","our_height":8,"their_height":8},{"ours":"hold","theirs":"hold","our_height":8,"their_height":8},{"ours":"hold","theirs":"raise","our_height":8,"their_height":9}],"predictions":["hold","raise","lower","hold","raise"]},"solution":{"policy":{"anniversary":{"year":5,"date":3,"move":"lower"},"grudge":{"offense":"mimicry","length":2,"reprisal":"escalate"},"habit":"echo"},"days":[{"ours":"raise","theirs":"hold","our_height":9,"their_height":8},{"ours":"lower","theirs":"hold","our_height":8,"their_height":8},{"ours":"hold","theirs":"lower","our_height":8,"their_height":7},{"ours":"hold","theirs":"lower","our_height":8,"their_height":6},{"ours":"lower","theirs":"hold","our_height":7,"their_height":6},{"ours":"lower","theirs":"hold","our_height":6,"their_height":6},{"ours":"hold","theirs":"lower","our_height":6,"their_height":5},{"ours":"hold","theirs":"lower","our_height":6,"their_height":4},{"ours":"lower","theirs":"hold","our_height":5,"their_height":4},{"ours":"lower","theirs":"hold","our_height":4,"their_height":4},{"ours":"lower","theirs":"lower","our_height":3,"their_height":3}],"predictions":["hold","hold","lower","lower","hold","hold","lower","lower","hold","hold","lower"]},"theory":{},"stolen":[],"pencilled":[],"audiences":[]}}
