"""What the scripts in test/ and slow/ share. Nothing here runs by itself.

None of it shares code with the program. The files that it writes have fixed names, in the folder
that a script starts in: picture, preset, ball, rig and wall.
"""
