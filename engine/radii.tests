const infinity = F64.infinity()

expect largest_typical([4.0]) == 4.0
expect largest_typical([1.0, 9.0]) == 9.0
expect largest_typical([900.0, 10.0, 11.0, 12.0, 18.0]) == 18.0
expect largest_typical([900.0, 10.0, 11.0, 12.0, 18.5]) == 12.0
expect largest_typical([0.0, 0.0, 0.0, 1.0]) == 0.0
expect largest_typical([1.0, 2.0, infinity]) == 2.0
expect largest_typical([1.0, infinity, infinity]) == infinity
