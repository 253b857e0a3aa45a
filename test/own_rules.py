"""The rules for a sheet of the teacher's own figures."""
from ink_rules import check_ink, check_look_alike, places_in
from program import own_sheet, saved_in
from reader import groups
from sheet_rules import about, check_places


def check_own_sheet(name, text):
    with about(name):
        sheet, places = own_sheet(name, text), places_in(text)
        figures = check_places(f"own {name}", len(places), sheet)
        for place, figure, group in zip(places, figures, groups(sheet.pages[0])):
            with about(group.get("id")):
                if isinstance(place, int):
                    check_look_alike(figure, group, place, *original)
                else:
                    check_ink(figure, place)
                    original = figure, group

        # The same file always gives the same pages.
        saved = saved_in(name)
        assert own_sheet(name, text).printed == sheet.printed
        assert saved_in(name) == saved and len(saved) == 2, "it gave other pages the second time"
