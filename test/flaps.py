"""Finds the sisters' flaps on a sheet, and the cloth that shows on one."""
from picture import Box, around, corners, outward

# A stretch of a flap between its rows and its name, in the card's coordinates.
BARE_CLOTH = Box(100, 370, 600, 440)


def flaps_of(sheet):
    """The arms that have windows, which leaves out the story."""
    return [arm for arm in sheet.root.findall("g[@id]") if arm.findall(".//g[@class='window']")]


def bare_cloth(picture, placed):
    """Returns the ground of a flap or a folded card, and the marks over it from the top down.

    `placed` is the element whose transform puts the card's coordinates on the page.
    """
    *over, ground = picture.marks(around(outward(placed, corners(BARE_CLOTH))))
    return ground, over
