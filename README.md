# balanced

Cuts a weighted list into consecutive pieces so that the heaviest is as light as possible.
