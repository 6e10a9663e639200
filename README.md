# faultfinder
A Stet package that infers which nodes of a supply tree have failed, from scattered reports of what
is and isn't working.
