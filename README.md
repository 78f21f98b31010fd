# Stretch Tasks for Juniors

An HTTP task board that rates junior developers by topic, and offers them work slightly above their level whenever a mentor has room to help.
