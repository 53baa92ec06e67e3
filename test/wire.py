"""How the scripts spell a line, without the program's help."""
import binascii


def line(body):
    """Adds the check and the line ending to a message's or an ack's words."""
    return f"{body} *{binascii.crc_hqx(body.encode(), 0xFFFF):04X}\n"
