# settle
Decides when a wobbling measurement has come to rest and captures one value per load, while following slow drift of the zero point.
