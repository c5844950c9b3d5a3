// Gets mail from a parent to children whose radios are off nearly always.

pub module

import ./src/children
import ./src/clocks
import ./src/frames
import ./src/mailrooms
import ./src/networks
import ./src/parents
import ./src/savers
import ./src/schedules
import ./src/wire

pub type Time = clocks.Time
pub type Length = clocks.Length
pub type Ppm = clocks.Ppm
pub type Schedule = schedules.Schedule
pub type Promise = schedules.Promise

pub type Network = networks.Network
pub type FrameSize = networks.FrameSize
pub type Refusal = networks.Refusal

pub type Parent = parents.Parent
pub type ParentStep = parents.ParentStep
pub type Transmission = parents.Transmission
pub type Change = parents.Change
pub type Unrestorable = parents.Unrestorable
pub type Saver = savers.Saver
pub type Outcome = mailrooms.Outcome
pub type Ending = mailrooms.Ending

pub type Child = children.Child
pub type Device = children.Device
pub type Patience = children.Patience
pub type ChildStep = children.ChildStep
pub type Event = children.Event
pub type Radio = children.Radio

pub type ChildId = frames.ChildId
pub type MessageId = frames.MessageId
pub type Boot = frames.Boot
pub type Frame = frames.Frame
pub type Beacon = frames.Beacon
pub type Poll = frames.Poll
pub type Reply = frames.Reply
pub type Mail = frames.Mail
pub type Body = frames.Body
pub type Malformed = wire.Malformed

// The bytes to give the radio.
pub fn encode(frame: Frame) -> List<u8> { wire.encode(frame) }

// Reads what the radio heard. The radio has to have checked that it's whole, and who it's from.
pub fn decode(bytes: [u8]) -> Frame fails Malformed { wire.decode(bytes) }
