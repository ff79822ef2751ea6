"""The Python side of element_tree.stet."""
import copy
import xml.etree.ElementTree as ET
from types import SimpleNamespace

from stet import Document, EpisodeNumber, PatchRecord, Programme, Source

PROLOG = '<?xml version="1.0" encoding="UTF-8"?>\n<!DOCTYPE tv SYSTEM "xmltv.dtd">\n'
DISPLACED = "playoff-displaced"
PATCH = "playoff-patch"


def read(source):
    """Returns the root element, and each processing instruction's target and text."""
    builder, instructions = ET.TreeBuilder(), []

    # The builder isn't told of comments, since it would copy the text before them for each.
    handlers = SimpleNamespace(
        start=builder.start,
        end=builder.end,
        data=builder.data,
        close=builder.close,
        comment=lambda _: None,
        pi=lambda target, text: instructions.append((target, text)),
    )

    # The source goes in whole, since Expat reads an unfinished comment again for each new piece.
    return ET.fromstring(source, ET.XMLParser(target=handlers)), instructions


def parse(source):
    root, instructions = read(source)
    if root.tag != "tv":
        raise ValueError(f"the root element is <{root.tag}>, and not <tv>")
    programmes = root.findall("programme")
    refuse_strays(root, set(programmes))
    channel_ids = [channel.get("id", "") for channel in root.findall("channel")]
    displaced = [from_instruction(target, text)[0] for target, text in instructions if target == DISPLACED]
    patches = [PatchRecord(*from_instruction(target, text)) for target, text in instructions if target == PATCH]
    return Document(channel_ids, [describe(element) for element in programmes], displaced, patches)


def refuse_strays(root, programmes):
    """A listing that's misspelled, or inside another element, would be lost without a word."""
    for element in root.iter():
        # XMLTV's <previously-shown> has a start and a channel too, but nothing inside it.
        is_listing = len(element) > 0 and "start" in element.attrib and "channel" in element.attrib
        if is_listing and element not in programmes:
            place = f"on {element.get('channel')} at {element.get('start')}"
            raise ValueError(f"the <{element.tag}> {place} isn't a <programme> directly inside <tv>")


def describe(element):
    return Programme(
        channel=element.get("channel"),
        start=element.get("start"),
        stop=element.get("stop"),
        titles=[text_of(title) for title in element.findall("title")],
        episode_numbers=[
            EpisodeNumber(number.get("system", "onscreen"), text_of(number))
            for number in element.findall("episode-num")
        ],
    )


def text_of(element):
    return "".join(element.itertext()).strip(" \t\r\n")


def to_instruction(target, element, **more):
    """It reads like a tag, with its attributes escaped, so no title can end it early."""
    values = {"start": element.get("start"), "channel": element.get("channel"), "title": text_of(element.find("title"))}
    tag = ET.tostring(ET.Element(target, values, **more), encoding="unicode")
    return ET.PI(tag.removeprefix("<").removesuffix(" />"))


def from_instruction(target, text):
    """Returns the programme that it names, and its kind if it has one."""
    try:
        values = ET.fromstring(f"<{target} {text}/>").attrib
        return Programme(values["channel"], values["start"], None, [values["title"]], []), values.get("kind", "")
    except (ET.ParseError, KeyError):
        raise ValueError(f"<?{target} {text}?> needs a start, a channel and a title") from None


def merge(regular, games, entries, displaced):
    roots = {Source.regular: read(regular)[0], Source.games: read(games)[0]}
    channels = {}
    for root in roots.values():
        for channel in root.findall("channel"):
            channels.setdefault(channel.get("id"), channel)

    programmes = {source: root.findall("programme") for source, root in roots.items()}
    elements = [edited(element_for(entry, programmes), entry) for entry in entries]
    guide = ET.Element("tv", roots[Source.regular].attrib)
    guide.extend(channels.values())
    guide.extend(elements)
    guide.extend([to_instruction(DISPLACED, programmes[Source.regular][position]) for position in displaced])
    for element, entry in zip(elements, entries):
        if entry.patch is not None:
            guide.append(to_instruction(PATCH, element, kind=entry.patch))

    guide.text = "\n  "
    for rank, element in enumerate(guide, 1):
        element.tail = "\n  " if rank < len(guide) else "\n"

    # ElementTree leaves a carriage return bare, and a reader would take that for a line feed.
    return (PROLOG + ET.tostring(guide, encoding="unicode").replace("\r", "&#13;") + "\n").encode()


def element_for(entry, programmes):
    if entry.position is None:
        element = ET.Element("programme")
        ET.SubElement(element, "title")
        return element
    element = programmes[entry.source][entry.position]
    if entry.start is not None or entry.channel != element.get("channel"):
        element = copy.deepcopy(element)  # One programme may air in several parts, or on two channels.
    return element


def edited(element, entry):
    if entry.start is not None:
        element.set("start", entry.start)
    if entry.stop is not None:
        element.set("stop", entry.stop)
    element.set("channel", entry.channel)
    for title, text in zip(element.findall("title"), entry.titles, strict=True):
        if text_of(title) != text:
            title.text = text
            del title[:]
    return element
