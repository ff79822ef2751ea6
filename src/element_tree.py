"""The Python side of element_tree.stet."""
import xml.etree.ElementTree as ET

from stet import Document, EpisodeNumber, Programme

PROLOG = '<?xml version="1.0" encoding="UTF-8"?>\n<!DOCTYPE tv SYSTEM "xmltv.dtd">\n'


def parse(source):
    root = ET.fromstring(source)
    if root.tag != "tv":
        raise ValueError(f"the root element is <{root.tag}>, and not <tv>")
    programmes = root.findall("programme")
    refuse_strays(root, set(programmes))
    channel_ids = [channel.get("id", "") for channel in root.findall("channel")]
    return Document(channel_ids, [describe(element) for element in programmes])


def refuse_strays(root, programmes):
    """A listing that's misspelled, or inside another element, would be lost without a word."""
    for element in root.iter():
        # XMLTV's <previously-shown> has a start and a channel too, but nothing inside it.
        is_listing = len(element) > 0 and "start" in element.attrib and "channel" in element.attrib
        if is_listing and element not in programmes:
            place = f"on {element.get('channel')} at {element.get('start')}"
            raise ValueError(f"the <{element.tag}> {place} isn't a <programme> directly inside <tv>")


def describe(element):
    return Programme(
        channel=element.get("channel"),
        start=element.get("start"),
        stop=element.get("stop"),
        titles=[text_of(title) for title in element.findall("title")],
        episode_numbers=[
            EpisodeNumber(number.get("system", "onscreen"), text_of(number))
            for number in element.findall("episode-num")
        ],
    )


def text_of(element):
    return "".join(element.itertext()).strip(" \t\r\n")


def merge(sources, entries):
    roots = [ET.fromstring(source) for source in sources]
    channels = {}
    for root in roots:
        for channel in root.findall("channel"):
            channels.setdefault(channel.get("id"), channel)

    programmes = [root.findall("programme") for root in roots]
    guide = ET.Element("tv", roots[0].attrib)
    guide.extend(channels.values())
    guide.extend([edited(programmes[entry.source][entry.position], entry) for entry in entries])

    guide.text = "\n  "
    for rank, element in enumerate(guide, 1):
        element.tail = "\n  " if rank < len(guide) else "\n"

    # ElementTree leaves a carriage return bare, and a reader would take that for a line feed.
    return (PROLOG + ET.tostring(guide, encoding="unicode").replace("\r", "&#13;") + "\n").encode()


def edited(element, entry):
    element.set("channel", entry.channel)
    if entry.stop is not None:
        element.set("stop", entry.stop)
    for title, text in zip(element.findall("title"), entry.titles, strict=True):
        if text_of(title) != text:
            title.text = text
            del title[:]
    return element
