# rangemap
An ordered map that gives a fingerprint for any range of keys in logarithmic time, so that two copies
can find their differences in a few messages.
