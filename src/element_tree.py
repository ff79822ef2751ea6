"""The Python side of element_tree.stet."""
import xml.etree.ElementTree as ET

from stet import Document, EpisodeNumber, Programme


def parse(source):
    root = ET.fromstring(source)
    if root.tag != "tv":
        raise ValueError(f"the root element is <{root.tag}>, and not <tv>")
    channel_ids = [channel.get("id", "") for channel in root.findall("channel")]
    return Document(channel_ids, [describe(element) for element in root.findall("programme")])


def describe(element):
    return Programme(
        channel=element.get("channel"),
        start=element.get("start"),
        stop=element.get("stop"),
        titles=[text_of(title) for title in element.findall("title")],
        episode_numbers=[
            EpisodeNumber(number.get("system", "onscreen"), text_of(number))
            for number in element.findall("episode-num")
        ],
    )


def text_of(element):
    return "".join(element.itertext()).strip()
