import icons { Icon }
import ../rules/hands { Kind }

pub view KindIcon(kind: Kind) {
  match kind {
    :point => <Icon name={icons.hand}/>
    :reply => <Icon name={icons.reply}/>
    :procedure => <Icon name={icons.gavel}/>
  }
}
