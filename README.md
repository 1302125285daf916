# Which Folders Grew

An HTTP service that keeps folder sizes through time from file events, and tells real growth from
data that was only moved or renamed.
