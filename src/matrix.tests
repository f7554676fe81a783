expect dot([1.0, 2.0], [3.0, -4.0]) == -5.0
expect magnitude([1.0, 2.0], [3.0, -4.0]) == 11.0
expect product([[1.0, 2.0], [3.0, 4.0]], [[0.0, 1.0], [2.0, 0.0]]) == [[4.0, 1.0], [8.0, 3.0]]
expect product([[1.0, 2.0], [3.0, 4.0]], [[1.0], [-2.0]]) == [[-3.0], [-5.0]]
expect times([[1.0, 2.0], [3.0, 4.0]], [1.0, -2.0]) == [-3.0, -5.0]
expect identity(2) == [[1.0, 0.0], [0.0, 1.0]]
expect norm([[1.0, -5.0], [3.0, 2.0]]) == 6.0
expect norm([[F64.nan()], [1.0]]).is_nan()
