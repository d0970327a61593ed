expect gather([], Set()) == []
expect gather([7, 7], Set.of([7])) == [7, 7]
expect gather([5, 2, 5, 9, 2, 5, 2], Set.of([2, 5, 9])) == [5, 5, 5, 2, 2, 9, 2]
expect gather([5, 2, 5, 9, 2, 5, 2], Set.of([2])) == [5, 2, 2, 5, 9, 5, 2]
