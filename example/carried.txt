include left*
include parser 2.*
exclude parser 2.1
include zpi
drop-withdrawn
